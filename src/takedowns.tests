import test_tabs { css }
import server/scenarios
import ./cast { Cast, allow, gather, give_note, open_first }
import ./comments
import ./main { play }
import ./notes
import ./replies
import ./scenes { share_scene }

with scenarios

test "a facilitator takes down an unkind scene, and puts it back" with test_tabs {
  play(() => {
    Cast { ann, bo, cy, fay, .. } = gather()
    scene = share_scene(bo, "Ann can't act")
    allow(bo, 1)
    cy.send(Server.comments.add(scene, "The empty chair."))
    note = give_note(cy, scene, :pacing)

    fays = fay.open_tab("/scenes/{scene}")
    fays.click("Take it down")
    fays.type("Tell Bo why", "Unkind title")
    fays.click("Yes, take it down")
    for other in [copy ann, copy cy] {
      expect other.open_tab("/").texts(css(".scene-card h2")) == ["The Visit"]
      expect other.open_tab("/scenes/{scene}").is_visible("We can't find that scene.")
      expect other.send(Server.comments.list(scene)) fails e and e.kind is :not_found
      expect other.send(Server.comments.add(scene, "Late.")) fails e and e.kind is :not_found
      expect give_note(other, scene, :voice) fails e and e.kind is :not_found
    }

    cys = cy.open_tab("/from-me")
    expect cys.is_visible("For Bo, on A scene that was taken down")
      and cys.count(css(".note a")) == 0

    bos = bo.open_tab("/")
    expect bos.texts(css(".scene-card .badge")) == ["Taken down"]
    bos.click("Ann can't act")
    expect bos.is_visible("The empty chair.") and bos.has_text(css(".alert"), "Unkind title")
    expect bos.texts(css(".envelope small")) == ["Ann can't act"]
    for button in ["Change", "Put the scene back", "Post to everyone"] {
      expect not bos.is_visible(button)
    }

    expect not fays.is_visible("Post to everyone") and not fays.is_visible("Seal and offer")
    open_first(bo)
    bo.send(Server.replies.send(note, "Which part?", true))
    cy.send(Server.replies.send(note, "The door.", false))

    fays.click("Put the scene back")
    for anyone in [ann, bo, cy, fay] {
      tab = anyone.open_tab("/")
      tab.click("Ann can't act")
      expect tab.is_visible("The empty chair.") and not tab.screen().contains("Unkind title")
    }
  })
}
