// What a performer's screens show as they choose and read their notes.
import test_tabs { css }
import server/backend { fake_user }
import server/private_rows { Private }
import server/scenarios { becomes_true, wait }
import ./cast {
  Cast, allow, as_offered, gather, give_note, open_first, subjects_offered, take_back_note,
}
import ./main { play }
import ./scenes { share_scene }
import ./rows { add_note, now, with_scene }
import ./state { Opening, Reply }
import ./offers
import ./overview

with scenarios

test "a performer sees only subjects, and opens the note that they choose" with test_tabs {
  play(() => {
    Cast { ann, bo, cy, scene, .. } = gather()
    _ = (give_note(bo, scene, :pacing, "Slow down."), give_note(cy, scene, :voice, "Speak up."))
    tab = ann.open_tab("/for-me")
    expect tab.is_visible("It's your call") and tab.count(css(".envelope, nav .badge")) == 0
    tab.click("3")
    expect tab.texts(css(".envelope h3")) == ["Pacing", "Voice"]
    expect tab.texts(css("nav .badge")) == ["2"]
    for hidden in ["Bo", "Cy", "Slow", "Speak"] { expect not tab.screen().contains(hidden) }

    tab.click("Open the note about voice")
    tab.click("Not yet")
    expect tab.texts(css(".tally span")) == ["0 opened this week", "3 left"]
    tab.click("Open the note about voice")
    tab.click("Yes, open it")
    expect tab.is_visible("A note from Cy") and tab.is_visible("Speak up.")
    tab.click("Back to my notes")
    expect tab.texts(css(".tally span")) == ["1 opened this week", "2 left"]
    expect tab.texts(css(".envelope h3")) == ["Pacing"]

    open_first(ann)
    expect becomes_true(3s, () => tab.is_visible("Nothing on offer right now"))
    expect tab.texts(css(".letter")) == ["Slow down.", "Speak up."]
    tab.click("2")
    expect tab.is_visible("That's it for this week")
  })
}

test "setting an offer aside lets the next one in, costs nothing, and can be undone"
    with test_tabs {
  play(() => {
    Cast { ann, bo, cy, scene, .. } = gather()
    (id, _) = (give_note(bo, scene, :pacing), give_note(cy, scene, :voice))
    allow(ann, 1)
    allow(cy, 1)
    expect cy.send(Server.offers.set_aside(as_offered(scene, id))) fails e and e.kind is :not_found
    as_bo_saw_it = bo.send(Server.notes.from_me())
    tab = ann.open_tab("/for-me")
    tab.click("Set aside the note about pacing")
    cy.send(Server.offers.bring_back())
    expect tab.texts(css(".envelope h3")) == ["Voice"] and subjects_offered(ann) == [:voice]
    expect tab.texts(css(".tally span")) == ["0 opened this week", "1 left"]
    expect bo.send(Server.notes.from_me()) == as_bo_saw_it

    tab.click("Bring it all back")
    expect tab.texts(css(".envelope h3")) == ["Pacing"] and not tab.is_visible("Bring it all back")
  })
}

test "a performer is told who could find out that they've set an offer aside" with test_tabs {
  play(() => {
    Cast { ann, bo, fay, scene, .. } = gather()
    ids = [give_note(fay, scene, :pacing), give_note(bo, scene, :pacing)]
    _ = give_note(bo, scene, :voice)
    allow(ann, 1)

    // Fay's note is the only one that has been on offer.
    ann.send(Server.offers.set_aside(as_offered(scene, ids[0])))
    expect fay.send(Server.overview.this_week())[0].set_aside == 1

    // Bo's second note could only get past his first in this way.
    ann.send(Server.offers.set_aside(as_offered(scene, ids[1])))
    open_first(ann)
    expect bo.send(Server.notes.from_me()).map(note => note.status) == [:opened, :sealed]

    for address in ["/guide", "/for-me", "/scenes/{scene}"] {
      screen = ann.open_tab(address).screen()
      expect not screen.contains("won't know") and screen.contains("could guess")
      expect screen.contains("The facilitator sees how many")
    }
  })
}

test "a scene's page has its own offers, and counts the rest" with test_tabs {
  play(() => {
    Cast { ann, bo, cy, fay, scene } = gather()
    other_scene = share_scene(ann, "Night Bus")
    _ = (give_note(bo, other_scene, :pacing), give_note(fay, other_scene, :ending))
    _ = give_note(cy, scene, :voice)
    allow(ann, 3)
    tab = ann.open_tab("/scenes/{scene}")
    expect tab.texts(css(".envelope h3")) == ["Voice"]
    tab.click("2 offers on your other scenes")
    expect tab.texts(css(".envelope small")) == ["Night Bus", "Night Bus", "The Visit"]
  })
}

test "a note that's taken back just as it's opened uses no allowance" with test_tabs {
  play(() => {
    Cast { ann, bo, scene, .. } = gather()
    id = give_note(bo, scene, :pacing)
    allow(ann, 1)
    tab = ann.open_tab("/for-me")
    tab.click("Open the note about pacing")
    tab.set_network(:late_request(2s))
    tab.click("Yes, open it")
    take_back_note(bo, id)
    expect becomes_true(10s, () => tab.is_visible("That note is no longer on offer."))
    expect tab.texts(css(".tally span")) == ["0 opened this week", "1 left"]
  })
}

test "opening a note counts once, whatever the network does" with test_tabs {
  play(() => {
    Cast { ann, bo, cy, scene, .. } = gather()
    _ = (give_note(bo, scene, :pacing), give_note(cy, scene, :voice))
    allow(ann, 2)
    tab = ann.open_tab("/for-me")
    tab.click("Open the note about pacing")
    tab.set_network(each(:lost_request(1), :lost_reply(1), :repeat(5s)))
    tab.click("Yes, open it")
    wait(45s)
    expect tab.is_visible("A note from Bo") and subjects_offered(ann) == [:voice]
  })
}

test "a writer whose note is opened while they edit it is told why it wasn't saved" with test_tabs {
  play(() => {
    Cast { ann, bo, scene, .. } = gather()
    id = give_note(bo, scene, :pacing, "Slow down.")
    tab = bo.open_tab("/from-me")
    tab.click("Edit")
    tab.type("Your note", "Speed up.")
    allow(ann, 1)
    open_first(ann)
    wait(3s)
    tab.click("Save")
    expect tab.is_visible("That note has been opened, so it can't be changed or taken back.")
    expect tab.texts(css(".note .badge")) == ["Opened"]
    expect ann.send(Server.notes.one(id)).message.words == "Slow down."
  })
}

// Bo's notes to Ann, in the order received. Each has the minute of its opening, and of any reply.
fn opened_notes(minutes: [(Int, Int?)]) -> State {
  var db = with_scene()
  for place, (opened, replied) in minutes {
    add_note(edit db, "{place}", "bo")
    opening = Opening { at: now + 1m * opened, week: db.week_at(now) }
    _ = db.notes.update("{place}", note => { note.opening = opening })
    if replied is some(minute) {
      db.replies.insert(("{place}", 0), Private("ann", Reply {
        words: "Thanks",
        sent_at: now + 1m * minute,
      }))
    }
  }

  db
}

fn order_in_for_me(minutes: [(Int, Int?)]) -> Text {
  for_me(fake_user("ann"), opened_notes(minutes)).map(note => note.id).join(" ")
}

test "a tie in For me goes to the note that was opened later, and then received later" {
  expect order_in_for_me([(2, 5), (1, 5), (5, none), (2, 5)]) == "2 3 0 1"
}

test "a reply that's dated before its opening, by a clock that went back, doesn't sink its note" {
  expect order_in_for_me([(5, 1), (3, none)]) == "0 1"
}
