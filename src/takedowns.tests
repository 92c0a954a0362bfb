import calls { Edit }
import test_tabs { css }
import server/scenarios { wait }
import ./cast {
  Cast, allow, as_shown, as_written, gather, give_note, open_first, put_back_scene,
  subjects_offered, take_back_note, take_down_scene,
}
import ./comments
import ./main { play }
import ./notes { Message }
import ./people { invited }
import ./replies
import ./roles { Role }
import ./scenes { share_scene }
import ./writing

with scenarios

test "a facilitator takes down an unkind scene, and puts it back" with test_tabs {
  play(() => {
    Cast { ann, bo, cy, fay, .. } = gather()
    scene = share_scene(bo, "Ann can't act")
    allow(bo, 1)
    cy.send(Server.comments.add(scene, "The empty chair."))
    note = give_note(cy, scene, :pacing)

    fays = fay.open_tab("/scenes/{scene}")
    fays.click("Take it down")
    fays.type("Tell Bo why", "Unkind title")
    fays.click("Yes, take it down")
    for other in [copy ann, copy cy] {
      expect other.open_tab("/").texts(css(".scene-card h2")) == ["The Visit"]
      expect other.open_tab("/scenes/{scene}").is_visible("We can't find that scene.")
      expect other.send(Server.comments.list(scene)) fails e and e.kind is :not_found
      expect other.send(Server.comments.add(scene, "Late.")) fails e and e.kind is :not_found
      expect give_note(other, scene, :voice) fails e and e.kind is :not_found
    }

    cys = cy.open_tab("/from-me")
    expect cys.is_visible("For Bo, on A scene that was taken down")
      and cys.count(css(".note a")) == 0

    bos = bo.open_tab("/")
    expect bos.texts(css(".scene-card .badge")) == ["Taken down"]
    bos.click("Ann can't act")
    expect bos.is_visible("The empty chair.") and bos.has_text(css(".alert"), "Unkind title")
    expect bos.texts(css(".envelope small")) == ["Ann can't act"]
    for button in ["Change", "Put the scene back", "Post to everyone"] {
      expect not bos.is_visible(button)
    }

    expect not fays.is_visible("Post to everyone") and not fays.is_visible("Seal and offer")
    open_first(bo)
    bo.send(Server.replies.send(note, "Which part?", true))
    cy.send(Server.replies.send(note, "The door.", false))

    fays.click("Put the scene back")
    for anyone in [ann, bo, cy, fay] {
      tab = anyone.open_tab("/")
      tab.click("Ann can't act")
      expect tab.is_visible("The empty chair.") and not tab.screen().contains("Unkind title")
    }
  })
}

test "only another facilitator takes a scene down or puts it back, and it's then as it was" {
  play(() => {
    Cast { ann, fay, .. } = gather()
    (gus, _) = invited("Gus", :facilitator)
    scene = share_scene(gus, "Warm-up")
    gus.send(Server.scenes.set_closed(scene, true))
    as_it_was = ann.send(Server.scenes.one(scene))
    for other in [copy ann, copy gus] {
      expect take_down_scene(other, scene) fails e and e.kind is :forbidden
    }

    take_down_scene(fay, scene)
    expect take_down_scene(fay, scene) fails e and e.message.contains("already")
    putting_back = Server.takedowns.put_back(as_shown(fay, scene))
    for other in [copy ann, copy gus] {
      expect other.send(putting_back) fails e and e.kind is :forbidden
    }

    fay.send(putting_back)
    expect ann.send(Server.scenes.one(scene)) == as_it_was and as_it_was.is_closed
  })
}

test "a scene that's down takes nothing new, even from those who can see it" {
  anns_role = each(Role.member, :facilitator)
  play(() => {
    Cast { ann, fay, scene, .. } = gather(anns_role)
    take_down_scene(fay, scene)
    change = Edit.of(SceneDetails { title: "The Visit" }, SceneDetails { title: "Sorry" })
    expect ann.send(Server.scenes.update(scene, change)) fails e and e.kind is :forbidden
    expect ann.send(Server.scenes.set_closed(scene, true)) fails e and e.kind is :forbidden
    expect put_back_scene(ann, scene) fails e and e.kind is :forbidden
    expect give_note(fay, scene, :pacing) fails e and e.message.contains("taken down")
    for viewer in [ann, fay] {
      expect viewer.send(Server.comments.add(scene, "Late.")) fails e
        and e.message.contains("taken down")
    }
  })
}

test "a closed scene that's down has both labels, and is still closed once it's put back"
    with test_tabs {
  play(() => {
    Cast { ann, fay, scene, .. } = gather(allowance: 3)
    ann.send(Server.scenes.set_closed(scene, true))
    take_down_scene(fay, scene)
    expect ann.open_tab("/").texts(css(".scene-card .badge")) == ["Closed", "Taken down"]
    commenting = Server.comments.add(scene, "Late.")
    expect fay.send(commenting) fails e and e.message == "This scene has been taken down."
    put_back_scene(fay, scene)
    expect fay.send(commenting) fails e and e.message == "The performer has closed this thread."
  })
}

test "a scene's notes carry on while it's down, and a facilitator can clear its thread" {
  play(() => {
    Cast { ann, bo, cy, fay, scene } = gather()
    (kept, dropped) = (give_note(bo, scene, :pacing), give_note(cy, scene, :voice))
    bo.send(Server.comments.add(scene, "Dull."))
    take_down_scene(fay, scene)
    change = Edit.of(as_written(bo, kept).value, Message { subject: :ending, words: "Hold it." })
    _ = bo.send(Server.writing.revise(kept, change))
    take_back_note(cy, dropped)
    allow(ann, 2)
    expect subjects_offered(ann) == [:ending]
    expect fay.send(Server.notes.one(kept)).scene_title == "The Visit"

    deleting = Server.comments.delete(scene, fay.send(Server.comments.list(scene))[0].id)
    expect bo.send(deleting) fails e and e.kind is :not_found
    fay.send(deleting)
  })
}

test "scenes that are down leave no gaps in the pages" {
  play(() => {
    Cast { ann, bo, fay, .. } = gather()
    for number in 1..=27 {
      id = share_scene(ann, "Scene {number}")
      if number is 2 | 4 | 27 { take_down_scene(fay, id) }
      wait(2h)  // That many can't be shared in one day.
    }

    first = bo.send(Server.scenes.list(none))
    second = bo.send(Server.scenes.list(first.next))
    expect first.scenes.size == 24 and second.next is none
    expect second.scenes.map(scene => Text(scene.details.title)) == ["The Visit"]
  })
}

test "a scene that's on someone's screen leaves it when it's taken down" with test_tabs {
  play(() => {
    Cast { bo, fay, scene, .. } = gather()
    _ = give_note(bo, scene, :pacing)
    tab = bo.open_tab(each("/", "/from-me", "/scenes/{scene}"))
    expect tab.screen().contains("The Visit") and not tab.is_visible("Take it down")
    take_down_scene(fay, scene)
    wait(5s)
    expect not tab.screen().contains("The Visit")
  })
}
