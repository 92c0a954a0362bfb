// Back and Forward mustn't show someone what has been hidden from them since they left a screen.
import test_tabs { BrowserTab, css }
import server/scenarios { wait }
import ./cast { Cast, allow, as_it_stands, gather, give_note, open_first, take_down_scene }
import ./comments
import ./main { play }
import ./moderation

with scenarios, test_tabs

// Watches the page and its title for over 20 seconds, and most closely at first.
fn ever_shows(tab: BrowserTab, words: [Str]) -> Bool {
  for look in 0..40 {
    shown = tab.title() + tab.screen()
    if words.any(it => shown.contains(it)) { return true }
    wait(if look < 20 { 50ms } else { 1s })
  }

  false
}

test "Back doesn't show a performer who is offline a note that has been removed" {
  play(() => {
    Cast { ann, bo, fay, scene, .. } = gather()
    id = give_note(bo, scene, :pacing, "Slow down.")
    allow(ann, 3)
    open_first(ann)
    tab = ann.open_tab("/")
    tab.click("For me")
    expect tab.is_visible("Slow down.")
    tab.click("Scenes")
    fay.send(Server.moderation.remove(as_it_stands(fay, id), "Unkind."))
    wait(5s)
    tab.set_network(:offline)
    tab.back()
    expect not ever_shows(tab, ["Slow down."])

    tab.set_network(:ok)
    expect not ever_shows(tab, ["Slow down."]) and tab.is_visible("Notes for me")
  })
}

test "Back doesn't show a member a scene that has been taken down, even for a moment" {
  is_connected = each(true, false)
  play(() => {
    Cast { bo, cy, fay, scene, .. } = gather()
    cy.send(Server.comments.add(scene, "The empty chair."))
    tab = bo.open_tab("/scenes/{scene}")
    tab.click("From me")
    take_down_scene(fay, scene)
    wait(5s)
    if is_connected {
      tab.set_network(:lost_reply(100), only: "/_calls/")  // This stretches out the moment.
    } else {
      tab.set_network(:offline)
    }

    tab.back()
    expect not ever_shows(tab, ["The Visit", "The empty chair."])
    tab.set_network(:ok)
    expect not ever_shows(tab, ["The Visit", "The empty chair."])
    expect tab.is_visible("We can't find that scene.")
  })
}
