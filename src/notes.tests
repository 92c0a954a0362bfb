// The order of From me and of For me. lists.tests checks which notes each list has.
import test_tabs { css }
import server/backend { fake_user }
import server/private_rows { Private }
import server/scenarios { wait }
import ./account { joined }
import ./cast {
  Cast, gather, mark, remove_note, replies_seen_by, set_switch, subjects_at, subjects_on,
}
import ./conversing { ask, count_beside_from_me, offer, open_next, say }
import ./main { play }
import ./rows { add_note, now, with_scene }
import ./state { Opening, Reply }

with scenarios, test_tabs

test "From me begins with the notes that can be answered" {
  play(() => {
    Cast { ann, bo, fay, scene, .. } = gather(allowance: 3)
    (pacing, voice) = (offer(bo, scene, :pacing), offer(bo, scene, :voice))
    for _ in 0..2 { open_next(ann) }
    bos = bo.open_tab("/from-me")
    ask(ann, pacing)
    say(ann, voice, "Thanks")
    _ = offer(bo, scene, :staging)
    expect count_beside_from_me(bos) == ["1"] and subjects_on(bos) == ["Pacing", "Staging", "Voice"]

    ask(ann, voice)
    expect count_beside_from_me(bos) == ["2"] and subjects_on(bos) == ["Voice", "Pacing", "Staging"]

    remove_note(fay, voice)
    wait(1m)
    expect count_beside_from_me(bos) == ["1"] and subjects_on(bos) == ["Pacing", "Staging", "Voice"]
  })
}

test "For me has the latest opening or reply at the top" {
  play(() => {
    Cast { ann, bo, cy, scene, .. } = gather(allowance: 3)
    (pacing, voice) = (offer(bo, scene, :pacing), offer(cy, scene, :voice))
    _ = offer(joined("Di"), scene, :staging)
    anns = ann.open_tab("/for-me")
    open_next(ann)
    ask(ann, pacing)
    open_next(ann)
    expect subjects_on(anns) == ["Voice", "Pacing"]
    say(bo, pacing, "The letter.")
    expect subjects_on(anns) == ["Pacing", "Voice"]
    open_next(ann)
    expect subjects_on(anns) == ["Staging", "Pacing", "Voice"]
    say(ann, voice, "Thanks")
    expect subjects_on(anns) == ["Voice", "Staging", "Pacing"]
    anns.close()

    wait(168h)
    expect subjects_at(ann, "/for-me") == ["Voice", "Staging", "Pacing"]
  })
}

test "a held answer moves its note only once it's released, and by when it was sent" {
  play(() => {
    Cast { ann, bo, cy, fay, scene } = gather(allowance: 3)
    (pacing, _, _) =
      (offer(bo, scene, :pacing), offer(cy, scene, :voice), offer(fay, scene, :ending))
    open_next(ann)
    ask(ann, pacing)
    open_next(ann)
    set_switch(ann, true)
    anns = ann.open_tab("/for-me")
    say(bo, pacing, "The letter.")
    open_next(ann)
    expect subjects_on(anns) == ["The ending", "Voice", "Pacing"]

    mark(fay, pacing)
    wait(1m)
    expect subjects_on(anns) == ["The ending", "Pacing", "Voice"]
  })
}

test "a reply that's being typed stays with its note when the order changes" {
  play(() => {
    Cast { ann, bo, cy, scene, .. } = gather(allowance: 3)
    (pacing, voice) = (offer(bo, scene, :pacing), offer(cy, scene, :voice))
    open_next(ann)
    ask(ann, pacing)
    open_next(ann)
    anns = ann.open_tab("/for-me")
    anns.click(css(".note:first-child button"))
    anns.type("Your reply to Cy", "Thanks")
    say(bo, pacing, "The letter.")
    expect subjects_on(anns) == ["Pacing", "Voice"] and anns.is_focused("Your reply to Cy")

    anns.click("Send")
    expect replies_seen_by(cy, voice) == ["Thanks"] and subjects_on(anns) == ["Voice", "Pacing"]
  })
}

// Bo's notes to Ann, in the order received. Each has the minute of its opening, and of any reply.
fn opened_notes(minutes: [(Int, Int?)]) -> State {
  var db = with_scene()
  for place, (opened, replied) in minutes {
    add_note(edit db, "{place}", "bo")
    opening = Opening { at: now + 1m * opened, week: db.week_at(now) }
    _ = db.notes.update("{place}", note => { note.opening = opening })
    if replied is some(minute) {
      db.replies.insert(("{place}", 0), Private("ann", Reply {
        words: "Thanks",
        sent_at: now + 1m * minute,
      }))
    }
  }

  db
}

fn order_in_for_me(minutes: [(Int, Int?)]) -> Text {
  for_me(fake_user("ann"), opened_notes(minutes)).map(note => note.id).join(" ")
}

test "a tie in For me goes to the note that was opened later, and then received later" {
  expect order_in_for_me([(2, 5), (1, 5), (5, none), (2, 5)]) == "2 3 0 1"
}

test "a reply that's dated before its opening, by a clock that went back, doesn't sink its note" {
  expect order_in_for_me([(5, 1), (3, none)]) == "0 1"
}
