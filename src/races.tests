// Several people acting at once, and a server that crashes.
import calls { Edit, Seen }
import tasks
import server/scenarios
import ./account { facilitator }
import ./cast {
  Cast, allow, as_it_stands, as_read, as_shown, as_written, first_offer, gather, give_note, mark,
  open_first, replies_seen_by, set_switch, subjects_offered, words_seen_by,
}
import ./desk
import ./holding
import ./main { play }
import ./moderation
import ./notes { Message }
import ./offers
import ./people { id_of, invited }
import ./replies
import ./scenes { SceneDetails }
import ./takedowns
import ./writing

with scenarios

test "of an opening and a taking back at the same time, exactly one succeeds" {
  play(() => {
    Cast { ann, bo, fay, scene, .. } = gather()
    id = give_note(bo, scene, :pacing)
    allow(ann, 1)
    opening = Server.offers.open(first_offer(ann))
    taking_back = Server.writing.take_back(id, as_written(bo, id))
    moves = [ann.new_call(opening), bo.new_call(taking_back)]
    simulate(only: [], () => {
      worked = tasks.map_index(2, i => moves[i].send().status() == 200)
      expect worked[0] != worked[1]
      notes_left = if worked[0] { 1 } else { 0 }
      expect words_seen_by(fay, scene).size == notes_left
      expect ann.send(Server.offers.my_week()).opened == notes_left
    })
  })
}

test "of an opening and a change of subject at the same time, exactly one succeeds" {
  play(() => {
    Cast { ann, bo, scene, .. } = gather()
    id = give_note(bo, scene, :pacing, "Slow down.")
    allow(ann, 1)
    opening = Server.offers.open(first_offer(ann))
    change = Edit.of(
      Message { subject: :pacing, words: "Slow down." },
      Message { subject: :voice, words: "Speak up." },
    )

    moves = [ann.new_call(opening), bo.new_call(Server.writing.revise(id, change))]
    simulate(only: [], () => {
      worked = tasks.map_index(2, i => moves[i].send().status() == 200)
      expect worked[0] != worked[1]
      expect words_seen_by(ann, scene).join("") == if worked[0] { "Slow down." } else { "" }
    })
  })
}

test "if a held note is marked, reworded and opened at once, only the marked words are ever read" {
  play(() => {
    Cast { ann, bo, fay, scene, .. } = gather()
    id = give_note(bo, scene, :pacing, "Slow down.")
    allow(ann, 1)
    opening = Server.offers.open(first_offer(ann))
    set_switch(ann, true)
    if each(false, true) { mark(fay, id) }
    change = Edit.of(as_written(bo, id).value, Message { subject: :pacing, words: "Give up." })
    moves = [
      fay.new_call(Server.moderation.release(as_it_stands(fay, id))),
      ann.new_call(opening),
      bo.new_call(Server.writing.revise(id, change)),
    ]

    simulate(only: [], () => {
      worked = tasks.map_index(3, i => moves[i].send().status() == 200)
      expect worked[1] != worked[2] and subjects_offered(ann) == []
      expect words_seen_by(ann, scene).join("") == if worked[1] { "Slow down." } else { "" }
    })
  })
}

test "an answer that's sent as its note is being marked stays held, and on the desk" {
  play(() => {
    everyone = gather(is_switch_on: true)
    Cast { ann, bo, fay, .. } = everyone
    id = everyone.ask_which_part()
    moves = [
      fay.new_call(Server.moderation.mark_read(as_read(fay, id))),
      bo.new_call(Server.replies.send(id, "The letter.", false)),
    ]

    simulate(only: [], () => {
      expect tasks.map_index(2, i => moves[i].send().status())[1] == 200
      expect replies_seen_by(ann, id) == ["Which part?"]
      expect fay.send(Server.desk.list(:unread, 1)).notes.map(note => note.is_held) == [true]
    })
  })
}

test "an answer that's sent as the switch goes off isn't left held" {
  play(() => {
    everyone = gather(is_switch_on: true)
    Cast { ann, bo, .. } = everyone
    id = everyone.ask_which_part()
    moves = [
      ann.new_call(Server.holding.set_read_first(false)),
      bo.new_call(Server.replies.send(id, "The letter.", false)),
    ]

    simulate(only: [], () => {
      expect tasks.map_index(2, i => moves[i].send().status()) == [200, 200]
      expect replies_seen_by(ann, id) == ["Which part?", "The letter."]
    })
  })
}

test "of an edit to a scene and its being taken down at the same time, exactly one succeeds" {
  play(() => {
    Cast { ann, fay, scene, .. } = gather()
    change = Edit.of(SceneDetails { title: "The Visit" }, SceneDetails { title: "Night Bus" })
    moves = [
      ann.new_call(Server.scenes.update(scene, change)),
      fay.new_call(Server.takedowns.take_down(as_shown(fay, scene), "Unkind.")),
    ]

    simulate(only: [], () => {
      worked = tasks.map_index(2, i => moves[i].send().status() == 200)
      saved = as_shown(fay, scene).value
      expect worked[0] != worked[1]
      expect worked[0] == (saved.details.title == "Night Bus")
      expect worked[1] == (saved.takedown_reason is not none)
    })
  })
}

test "a writer who is asked for an answer sends three at once, and only one arrives" {
  play(() => {
    Cast { ann, bo, scene, .. } = gather()
    id = give_note(bo, scene, :pacing)
    allow(ann, 1)
    open_first(ann)
    ann.send(Server.replies.send(id, "Which part?", true))
    simulate(only: [], () => {
      results = tasks.map_index(3, i => bo.post_call(Server.replies.send(id, "Part {i}.", true)))
      expect results.map(reply => reply.status()).sorted() == [200, 403, 403]
      expect ann.send(Server.notes.one(id)).replies.size == 2
    })
  })
}

test "if an answer crosses with another question, both people are told the same of who replies next" {
  play(() => {
    everyone = gather()
    Cast { ann, bo, .. } = everyone
    id = everyone.ask_which_part()
    moves = [
      ann.new_call(Server.replies.send(id, "And why?", true)),
      bo.new_call(Server.replies.send(id, "The letter.", false)),
    ]

    simulate(only: [], () => {
      expect tasks.map_index(2, i => moves[i].send().status()) == [200, 200]
      shown = ann.send(Server.notes.one(id))
      is_he_asked = shown.replies[2].words == "And why?"
      expect shown.answering == some(if is_he_asked { :waiting } else { :answered })
      expect bo.send(Server.notes.to_answer_count()) == if is_he_asked { 1 } else { 0 }
      expect (bo.post_call(Server.replies.send(id, "It drags.", false)).status() == 200)
        == is_he_asked
    })
  })
}

test "three devices open different notes with one left, and only one opens" {
  play(() => {
    Cast { ann, bo, cy, fay, scene } = gather()
    for writer in [bo, cy, fay] { _ = give_note(writer, scene, :pacing) }
    allow(ann, 3)
    shown = ann.send(Server.offers.my_week()).offers
    openings = shown.map(offer => Server.offers.open(Seen.of(offer)))
    allow(ann, 1)
    simulate(only: [], () => {
      replies = tasks.map_index(3, i => ann.post_call(openings[i]))
      expect replies.count(reply => reply.status() == 200) == 1
      expect words_seen_by(ann, scene).size == 1
    })
  })
}

test "of two facilitators who shut each other out at the same time, exactly one is left" {
  play(() => {
    (fay, (gus, gus_id)) = (facilitator(), invited("Gus", :facilitator))
    moves = [
      fay.new_call(Server.people.set_role(gus_id, :member)),
      gus.new_call(Server.people.set_disabled(id_of(fay, "admin"), true)),
    ]

    simulate(only: [], () => {
      worked = tasks.map_index(2, i => moves[i].send().status() == 200)
      expect worked[0] != worked[1]
    })
  })
}

test "of three people who are given the same name at the same time, exactly one gets it" {
  play(() => {
    (fay, (gus, gus_id)) = (facilitator(), invited("Gus", :facilitator))
    moves = [
      fay.new_call(Server.people.invite("Di", "di@example.com")),
      gus.new_call(Server.people.invite("DI", "diana@example.com")),
      gus.new_call(Server.people.rename(gus_id, Edit.of("Gus", "di"))),
    ]

    simulate(only: [], () => {
      expect tasks.map_index(3, i => moves[i].send().status()).sorted() == [200, 400, 400]
      expect fay.send(Server.people.list()).count(it => it.name.lower_ascii() == "di") == 1
    })
  })
}

test "an opening is saved once, even if the server crashes or its disk fails" {
  set_time_limit(2m)
  play(() => {
    Cast { ann, bo, cy, scene, .. } = gather()
    (id, _) = (give_note(bo, scene, :pacing, "Slow down."), give_note(cy, scene, :voice))
    allow(ann, 2)
    opening = Server.offers.open(first_offer(ann))
    same_call = ann.with_header("idempotency-key", "first-note")
    _ = simulate(() => same_call.post_call(opening))
    expect same_call.send(opening) == id
    expect words_seen_by(ann, scene) == ["Slow down."] and subjects_offered(ann) == [:voice]
  })
}

test "of two people who are invited at one address at the same time, exactly one is" {
  play(() => {
    (fay, (gus, _)) = (facilitator(), invited("Gus", :facilitator))
    moves = [
      fay.new_call(Server.people.invite("Kim", "house@example.com")),
      gus.new_call(Server.people.invite("Lee", "house@example.com")),
    ]

    simulate(only: [], () => {
      worked = tasks.map_index(2, i => moves[i].send().status() == 200)
      expect worked[0] != worked[1]
      expect fay.send(Server.people.list()).filter(it => it.is_invited).map(it => Text(it.name))
        == [if worked[0] { "Kim" } else { "Lee" }]
    })
  })
}
