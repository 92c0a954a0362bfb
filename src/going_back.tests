// Back and Forward mustn't show someone what has been hidden from them since they left a screen.
import test_tabs { BrowserTab, css }
import server/scenarios { wait }
import ./cast {
  Cast, allow, gather, give_note, open_first, remove_note, take_back_note, take_down_scene,
}
import ./comments
import ./main { play }
import ./people { invited }
import ./scenes { share_scene }

with scenarios, test_tabs

// Watches the page and its title for over 20 seconds, and most closely at first.
fn ever_shows(tab: BrowserTab, words: [Str]) -> Bool {
  for look in 0..40 {
    shown = tab.title() + tab.screen()
    if words.any(it => shown.contains(it)) { return true }
    wait(if look < 20 { 50ms } else { 1s })
  }

  false
}

test "Back doesn't show a performer who is offline a note that has been removed" {
  play(() => {
    Cast { ann, bo, fay, scene, .. } = gather()
    id = give_note(bo, scene, :pacing, "Slow down.")
    allow(ann, 3)
    open_first(ann)
    tab = ann.open_tab("/")
    tab.click("For me")
    expect tab.is_visible("Slow down.")
    tab.click("Scenes")
    remove_note(fay, id)
    wait(5s)
    tab.set_network(:offline)
    tab.back()
    expect not ever_shows(tab, ["Slow down."])

    tab.set_network(:ok)
    expect not ever_shows(tab, ["Slow down."]) and tab.is_visible("Notes for me")
  })
}

test "Back doesn't show a member a scene that has been taken down, even for a moment" {
  is_connected = each(true, false)
  play(() => {
    Cast { bo, cy, fay, scene, .. } = gather()
    cy.send(Server.comments.add(scene, "The empty chair."))
    tab = bo.open_tab("/scenes/{scene}")
    tab.click("From me")
    take_down_scene(fay, scene)
    wait(5s)
    if is_connected {
      tab.set_network(:lost_reply(100), only: "/_calls/")  // This stretches out the moment.
    } else {
      tab.set_network(:offline)
    }

    tab.back()
    expect not ever_shows(tab, ["The Visit", "The empty chair."])
    tab.set_network(:ok)
    expect not ever_shows(tab, ["The Visit", "The empty chair."])
    expect tab.is_visible("We can't find that scene.")
  })
}

// Every way for something to be hidden from someone, with each screen where they could have seen
// it.
type Hiding = opened_note_removed | offer_removed | note_taken_back | scene_taken_down | demotion

const sightings: [(Hiding, Str)] = [
  (:opened_note_removed, "/for-me"), (:opened_note_removed, "scene"),
  (:opened_note_removed, "note"),
  (:offer_removed, "/for-me"), (:offer_removed, "scene"),
  (:note_taken_back, "/desk"), (:note_taken_back, "scene"), (:note_taken_back, "note"),
  (:scene_taken_down, "/"), (:scene_taken_down, "/from-me"), (:scene_taken_down, "scene"),
  (:scene_taken_down, "note"),
  (:demotion, "/desk"), (:demotion, "scene"), (:demotion, "note"),
]

test "neither Back nor Forward shows anything that has been hidden, on any screen" {
  set_time_limit(5m)
  (hiding, place) = sightings[each(0..sightings.size)]
  is_forward = place != "note" and each(false, true)  // No link leads to a note.
  play(() => {
    Cast { ann, bo, fay, scene, .. } = gather()
    ((gus, gus_id), id) = (invited("Gus", :facilitator), give_note(bo, scene, :pacing))
    allow(ann, 1)
    if hiding is :opened_note_removed { open_first(ann) }
    (viewer, words) = match hiding {
      :opened_note_removed | :offer_removed => (ann, "Pacing")
      :note_taken_back | :demotion => (gus, "Slow down.")
      :scene_taken_down => (bo, "The Visit")
    }

    tab = viewer.open_tab(if place == "note" { "/notes/{id}" } else { "/account" })
    if place == "scene" {
      for link in ["Scenes", "The Visit"] { tab.click(link) }
    } else if place != "note" {
      tab.click(css(`nav [href="` + place + `"]`))
    }

    // The browser would show a title again, whatever the page did.
    expect tab.screen().contains(words) and not tab.title().contains(words)
    if is_forward {
      tab.back()
    } else {
      for link in ["Your menu", "Your password"] { tab.click(link) }
    }

    match hiding {
      :opened_note_removed | :offer_removed => remove_note(fay, id)
      :note_taken_back => take_back_note(bo, id)
      :scene_taken_down => take_down_scene(fay, scene)
      :demotion => fay.send(Server.people.set_role(gus_id, :member))
    }

    wait(5s)
    tab.set_network(:offline)
    if is_forward { tab.forward() } else { tab.back() }
    expect not ever_shows(tab, [words])
  })
}

test "nor does Back between two pages of one screen, or from a screen that needs no account" {
  is_paging = each(true, false)
  play(() => {
    Cast { bo, cy, fay, .. } = gather()
    for performer in [cy, fay] {
      for _ in 0..12 { _ = share_scene(performer, "Warm-up") }
    }

    newest = share_scene(cy, "Night Bus")
    tab = bo.open_tab(if is_paging { "/" } else { "/forgot-password" })
    if not is_paging { tab.click("Back") }
    expect tab.is_visible("Night Bus")
    if is_paging {
      tab.set_network(:late_reply(1s), only: "/_calls/scenes/list")
      tab.click("Older scenes")
    } else {
      tab.back()
    }

    wait(3s)
    take_down_scene(fay, newest)
    wait(5s)
    tab.set_network(:offline)
    if is_paging { tab.back() } else { tab.forward() }
    expect not ever_shows(tab, ["Night Bus"])
  })
}

test "Back still brings back what was typed, and moving about sends and warns of no change" {
  play(() => {
    Cast { bo, scene, .. } = gather()
    tab = bo.open_tab("/scenes/{scene}")
    tab.type("What stayed with you?", "The empty")
    tab.click("From me")
    tab.back()
    expect tab.value("What stayed with you?") == "The empty"

    tab.type("What stayed with you?", "")
    tab.set_network(:late_request(5s), optional: true)
    tab.click("For me")
    tab.reload()
    expect tab.browser_messages() == [] and not ever_shows(tab, ["saved"])
  })
}
