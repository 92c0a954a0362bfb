import calls { Edit }
import test_tabs { css }
import server/saved_state
import server/scenarios { becomes_true, kill, move_clock, start, wait }
import ./account { joined }
import ./cast {
  Cast, allow, as_offered, as_written, code_of, first_offer, gather, give_note, open_first,
  subjects_offered, take_back_note, words_seen_by,
}
import ./main { play }
import ./notes { Message }
import ./overview
import ./rows { add_note, now, with_scene }
import ./scenes { share_scene }
import ./writing

with scenarios

test "offers come one per writer, in the order received, up to what's left of the allowance" {
  play(() => {
    Cast { ann, bo, cy, scene, .. } = gather()
    other_scene = share_scene(ann, "Night Bus")
    _ = give_note(cy, scene, :voice)
    _ = give_note(cy, other_scene, :ending)
    _ = give_note(bo, other_scene, :pacing)
    _ = give_note(joined("Di"), scene, :staging)
    expect subjects_offered(ann) == []

    allow(ann, 9)
    expect subjects_offered(ann) == [:voice, :pacing, :staging]
    allow(ann, 2)
    expect subjects_offered(ann) == [:voice, :pacing]
    open_first(ann)
    expect subjects_offered(ann) == [:pacing]
    open_first(ann)
    expect subjects_offered(ann) == []
  })
}

test "opening a writer's note leaves the other writers' offers where they are" {
  play(() => {
    Cast { ann, bo, cy, scene, .. } = gather()
    for subject in [Subject.pacing, :voice, :ending] { _ = give_note(bo, scene, subject) }
    _ = (give_note(cy, scene, :feeling), give_note(joined("Di"), scene, :staging))
    allow(ann, 3)
    expect subjects_offered(ann) == [:pacing, :feeling, :staging]
    open_first(ann)
    expect subjects_offered(ann) == [:feeling, :staging]
    allow(ann, 4)
    expect subjects_offered(ann) == [:voice, :feeling, :staging]
  })
}

test "a turn dates from its writer's last opening, through a restart and into the next week" {
  clock_change = each(0s, -1h)
  play(() => {
    Cast { ann, bo, cy, scene, .. } = gather()
    di = joined("Di")
    wait(3h)
    _ = (give_note(bo, scene, :pacing), give_note(bo, scene, :voice))
    _ = give_note(cy, scene, :feeling)
    allow(ann, 1)
    move_clock(clock_change)
    open_first(ann)
    move_clock(clock_change)
    _ = give_note(di, scene, :staging)
    kill()
    start([])

    wait(168h)
    allow(ann, 1)
    expect subjects_offered(ann) == [:feeling]
    allow(ann, 2)
    expect subjects_offered(ann) == [:voice, :feeling]
    allow(ann, 3)
    expect subjects_offered(ann) == [:voice, :feeling, :staging]
  })
}

test "a later note doesn't jump the line when the server's clock is set back" {
  play(() => {
    Cast { ann, bo, cy, fay, scene } = gather()
    wait(3h)
    _ = give_note(bo, scene, :voice)
    move_clock(-1h)
    _ = give_note(cy, scene, :pacing)
    kill()
    move_clock(-1h)
    start([])
    _ = give_note(fay, scene, :ending)
    allow(ann, 3)
    expect subjects_offered(ann) == [:voice, :pacing, :ending]
  })
}

test "a note that isn't on offer can't be opened, even by its code" {
  play(() => {
    Cast { ann, bo, cy, fay, scene } = gather()
    ids = [copy bo, copy bo, copy cy].map(writer => give_note(writer, scene, :pacing))
    openings = ids.map(id => {
      offer = Offer {
        code: code_of(id),
        subject: :pacing,
        scene_id: scene,
        scene_title: "The Visit",
      }

      Server.offers.open(Seen.of(offer))
    })

    allow(ann, 1)
    for other in [bo, cy, fay] {
      allow(other, 1)
      expect other.send(openings[0]) fails e and e.kind is :not_found
    }

    for behind in openings[1..] { expect ann.send(behind) fails e and e.kind is :not_found }
    expect ann.send(openings[0]) == ids[0]
    expect ann.send(openings[1]) fails e and e.message.contains("no room for another note")
  })
}

test "an opened note reaches the performer, and its writer can no longer change it" {
  play(() => {
    Cast { ann, bo, cy, scene, .. } = gather()
    id = give_note(bo, scene, :pacing, "Slow down.")
    allow(ann, 1)
    open_first(ann)
    message = Message { subject: :pacing, words: "Slow down." }
    revising = Server.writing.revise(id, Edit.of(message, Message { ..message, words: "Lovely." }))
    expect bo.send(revising) fails e and e.message.contains("has been opened")
    taking_back = Server.writing.take_back(id, as_written(bo, id))
    expect bo.send(taking_back) fails e and e.message.contains("has been opened")
    expect not bo.send(Server.notes.from_me())[0].may_edit
    expect words_seen_by(ann, scene) == ["Slow down."] and words_seen_by(cy, scene) == []
  })
}

test "an edited note keeps its place, but isn't opened under its old subject" {
  play(() => {
    Cast { ann, bo, cy, scene, .. } = gather()
    (id, _) = (give_note(bo, scene, :pacing, "Slow down."), give_note(cy, scene, :voice))
    allow(ann, 2)
    seen = first_offer(ann)
    message = Message { subject: :pacing, words: "Slow down." }
    _ = bo.send(Server.writing.revise(id, Edit.of(message, Message {
      ..message,
      subject: :feeling,
    })))

    expect ann.send(Server.offers.open(seen)) fails e and e.code == "changed_elsewhere"
    expect subjects_offered(ann) == [:feeling, :voice]
  })
}

test "what's used stays used through a change of mind and a restart, until the next week" {
  play(() => {
    Cast { ann, bo, cy, scene, .. } = gather()
    _ = (give_note(bo, scene, :pacing), give_note(cy, scene, :voice))
    allow(ann, 1)
    open_first(ann)
    allow(ann, 0)
    expect ann.send(Server.offers.my_week()) == MyWeek {
      allowance: 0,
      opened: 1,
      left: 0,
      offers: [],
      has_set_aside: false,
      is_read_first: false,
    }

    kill()
    start([])
    allow(ann, 1)
    expect subjects_offered(ann) == []

    wait(168h)
    expect subjects_offered(ann) == []
    allow(ann, 1)
    expect subjects_offered(ann) == [:voice]
  })
}

test "an offer from last week's screen isn't opened until there's a new allowance" {
  play(() => {
    Cast { ann, bo, scene, .. } = gather()
    _ = give_note(bo, scene, :pacing)
    allow(ann, 1)
    seen = first_offer(ann)
    wait(168h)
    expect ann.send(Server.offers.open(seen)) fails e and e.message.contains("no room")
  })
}

test "a note that was offered before its scene closed can still be opened" {
  play(() => {
    Cast { ann, bo, scene, .. } = gather()
    _ = give_note(bo, scene, :pacing, "Slow down.")
    ann.send(Server.scenes.set_closed(scene, true))
    allow(ann, 1)
    open_first(ann)
    expect words_seen_by(ann, scene) == ["Slow down."]
  })
}

test "a facilitator who performs has to open their notes like anyone else" {
  play(() => {
    Cast { bo, fay, .. } = gather()
    scene = share_scene(fay, "Warm-up")
    _ = give_note(bo, scene, :pacing, "Slow down.")
    expect words_seen_by(fay, scene) == []
    allow(fay, 1)
    open_first(fay)
    expect words_seen_by(fay, scene) == ["Slow down."]
  })
}

test "a note from before there were codes is offered without its time, and can be opened" {
  ann = backend.fake_user("ann")
  (when, rest) = ("0668a13e0fb4c0", "fab2fb3d89070053e7")
  var db = with_scene(), tx = saved_state.fake_tx("ann", now)
  add_note(edit db, "{when}{rest}", "bo")
  db.allowances.put(("ann", db.week_at(now)), 1)

  offer = Offer { code: rest, subject: :pacing, scene_id: "visit", scene_title: "The Visit" }
  expect my_week(ann, db, now).offers == [offer]
  expect open(ann, edit db, edit tx, Seen.of(offer)) == "{when}{rest}"
}

// ## The performer's page

test "a performer sees only subjects, and opens the note that they choose" with test_tabs {
  play(() => {
    Cast { ann, bo, cy, scene, .. } = gather()
    _ = (give_note(bo, scene, :pacing, "Slow down."), give_note(cy, scene, :voice, "Speak up."))
    tab = ann.open_tab("/for-me")
    expect tab.is_visible("It's your call") and tab.count(css(".envelope, nav .badge")) == 0
    tab.click("3")
    expect tab.texts(css(".envelope h3")) == ["Pacing", "Voice"]
    expect tab.texts(css("nav .badge")) == ["2"]
    for hidden in ["Bo", "Cy", "Slow", "Speak"] { expect not tab.screen().contains(hidden) }

    tab.click("Open the note about voice")
    tab.click("Not yet")
    expect tab.texts(css(".tally span")) == ["0 opened this week", "3 left"]
    tab.click("Open the note about voice")
    tab.click("Yes, open it")
    expect tab.is_visible("A note from Cy") and tab.is_visible("Speak up.")
    tab.click("Back to my notes")
    expect tab.texts(css(".tally span")) == ["1 opened this week", "2 left"]
    expect tab.texts(css(".envelope h3")) == ["Pacing"]

    open_first(ann)
    expect becomes_true(3s, () => tab.is_visible("Nothing on offer right now"))
    expect tab.texts(css(".letter")) == ["Slow down.", "Speak up."]
    tab.click("2")
    expect tab.is_visible("That's it for this week")
  })
}

test "setting an offer aside lets the next one in, costs nothing, and can be undone"
    with test_tabs {
  play(() => {
    Cast { ann, bo, cy, scene, .. } = gather()
    (id, _) = (give_note(bo, scene, :pacing), give_note(cy, scene, :voice))
    allow(ann, 1)
    allow(cy, 1)
    expect cy.send(Server.offers.set_aside(as_offered(scene, id))) fails e and e.kind is :not_found
    as_bo_saw_it = bo.send(Server.notes.from_me())
    tab = ann.open_tab("/for-me")
    tab.click("Set aside the note about pacing")
    cy.send(Server.offers.bring_back())
    expect tab.texts(css(".envelope h3")) == ["Voice"] and subjects_offered(ann) == [:voice]
    expect tab.texts(css(".tally span")) == ["0 opened this week", "1 left"]
    expect bo.send(Server.notes.from_me()) == as_bo_saw_it

    tab.click("Bring it all back")
    expect tab.texts(css(".envelope h3")) == ["Pacing"] and not tab.is_visible("Bring it all back")
  })
}

test "a performer is told who could find out that they've set an offer aside" with test_tabs {
  play(() => {
    Cast { ann, bo, fay, scene, .. } = gather()
    ids = [give_note(fay, scene, :pacing), give_note(bo, scene, :pacing)]
    _ = give_note(bo, scene, :voice)
    allow(ann, 1)

    // Fay's note is the only one that has been on offer.
    ann.send(Server.offers.set_aside(as_offered(scene, ids[0])))
    expect fay.send(Server.overview.this_week())[0].set_aside == 1

    // Bo's second note could only get past his first in this way.
    ann.send(Server.offers.set_aside(as_offered(scene, ids[1])))
    open_first(ann)
    expect bo.send(Server.notes.from_me()).map(note => note.status) == [:opened, :sealed]

    for address in ["/guide", "/for-me", "/scenes/{scene}"] {
      screen = ann.open_tab(address).screen()
      expect not screen.contains("won't know") and screen.contains("could guess")
      expect screen.contains("The facilitator sees how many")
    }
  })
}

test "a scene's page has its own offers, and counts the rest" with test_tabs {
  play(() => {
    Cast { ann, bo, cy, fay, scene } = gather()
    other_scene = share_scene(ann, "Night Bus")
    _ = (give_note(bo, other_scene, :pacing), give_note(fay, other_scene, :ending))
    _ = give_note(cy, scene, :voice)
    allow(ann, 3)
    tab = ann.open_tab("/scenes/{scene}")
    expect tab.texts(css(".envelope h3")) == ["Voice"]
    tab.click("2 offers on your other scenes")
    expect tab.texts(css(".envelope small")) == ["Night Bus", "Night Bus", "The Visit"]
  })
}

test "a note that's taken back just as it's opened uses no allowance" with test_tabs {
  play(() => {
    Cast { ann, bo, scene, .. } = gather()
    id = give_note(bo, scene, :pacing)
    allow(ann, 1)
    tab = ann.open_tab("/for-me")
    tab.click("Open the note about pacing")
    tab.set_network(:late_request(2s))
    tab.click("Yes, open it")
    take_back_note(bo, id)
    expect becomes_true(10s, () => tab.is_visible("That note is no longer on offer."))
    expect tab.texts(css(".tally span")) == ["0 opened this week", "1 left"]
  })
}

test "opening a note counts once, whatever the network does" with test_tabs {
  play(() => {
    Cast { ann, bo, cy, scene, .. } = gather()
    _ = (give_note(bo, scene, :pacing), give_note(cy, scene, :voice))
    allow(ann, 2)
    tab = ann.open_tab("/for-me")
    tab.click("Open the note about pacing")
    tab.set_network(each(:lost_request(1), :lost_reply(1), :repeat(5s)))
    tab.click("Yes, open it")
    wait(45s)
    expect tab.is_visible("A note from Bo") and subjects_offered(ann) == [:voice]
  })
}
