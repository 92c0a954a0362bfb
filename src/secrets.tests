// Each of these plays a scene twice, changing only a secret, and fails if any route then sends an
// outsider something different. That includes routes that are added later.
import calls { Edit, Seen }
import server/scenarios { Reply, TestClient, anonymous, wait }
import server/two_worlds
import ./cast {
  Cast, allow, as_it_stands, as_offered, as_shown, code_of, first_offer, gather, give_note, mark,
  open_first, remove_note, send_reply, set_switch,
}
import ./comments
import ./holding
import ./main { play }
import ./moderation { Standing }
import ./notes { Message }
import ./offers { Offer }
import ./people { id_of }
import ./replies
import ./roles { Role }
import ./scenes { SceneDetails }
import ./takedowns
import ./writing

with scenarios

// Makes the calls that `two_worlds` can't make up by itself, so that it has examples to vary. Ann
// is left with one note opened, and room for one more.
pub fn warm_up(anns_role: Role = :member) -> Cast {
  everyone = gather(anns_role)
  Cast { ann, fay, scene, .. } = everyone
  id = give_note(fay, scene, :ending, "Hold it.")
  allow(ann, 2)
  ann.send(Server.offers.set_aside(as_offered(scene, id, subject: :ending)))
  ann.send(Server.offers.bring_back())
  open_first(ann)
  fay.send(Server.people.invite("Di", "di@example.com"))
  fay.send(Server.people.withdraw(id_of(fay, "Di")))
  everyone
}

// An outsider isn't sent the secret's code, so `two_worlds` wouldn't try that by itself.
fn try_as_performer(outsider: TestClient, scene_id: Str, code: Str) {
  offer = Offer { code, subject: :pacing, scene_id, scene_title: "The Visit" }
  _ = outsider.post_call(Server.offers.open(Seen.of(offer)))
  _ = outsider.post_call(Server.offers.set_aside(Seen.of(offer)))
}

// A decision's id and words have to agree, which `two_worlds` wouldn't manage either.
fn try_as_facilitator(outsider: TestClient, seen: Seen<Standing>) {
  _ = outsider.post_call(Server.moderation.mark_read(Seen.of(seen.value.reading)))
  _ = outsider.post_call(Server.moderation.release(seen))
  _ = outsider.post_call(Server.moderation.remove(seen, "No."))
  _ = outsider.post_call(Server.moderation.restore(seen))
}

// Returns a reply whose body is the note's code, which `secretly` passes on to both worlds.
fn offer_for_code(writer: TestClient, scene: Str) -> Reply {
  reply =
    writer.post_call(Server.writing.offer(scene, Message { subject: :pacing, words: "Slow down." }))
  Reply { ..reply, body: code_of(reply.body.replace(`"`, "")) }
}

test "until an offer is opened, no member can tell what it says, or who wrote it" {
  set_time_limit(5m)
  anns_role = each(Role.member, :facilitator)
  two_worlds.run(
    play,
    worlds => {
      Cast { ann, bo, cy, fay, scene } = warm_up(anns_role)
      _ = worlds.secretly_either(
        owner: fay,
        outsiders: [ann, cy, anonymous()],
        () => bo.post_call(Server.writing.offer(scene, Message {
          subject: :pacing,
          words: "Slow down.",
        })),
        () => fay.post_call(Server.writing.offer(scene, Message {
          subject: :pacing,
          words: "Faster!",
        })),
      )
    },
    except: ["POST /_calls/offers/open"],
  )
}

// A comment has a name and a time, so an offer's time would point to its writer.
test "until an offer is opened, its performer can't tell when it was written" {
  set_time_limit(5m)
  anns_role = each(Role.member, :facilitator)
  two_worlds.run(
    play,
    worlds => {
      Cast { ann, bo, scene, .. } = warm_up(anns_role)
      offering = Server.writing.offer(scene, Message { subject: :pacing, words: "Slow down." })
      _ = worlds.secretly_either(
        owner: bo,
        outsiders: [ann],
        () => {
          wait(10m)
          bo.post_call(offering)
        },
        () => {
          wait(1m)
          bo.post_call(offering)
        },
      )
    },
    except: ["POST /_calls/offers/open"],
  )
}

test "the group can't tell that a performer has replied to a note" {
  set_time_limit(5m)
  two_worlds.run(play, worlds => {
    Cast { ann, bo, cy, scene, .. } = warm_up()
    id = give_note(bo, scene, :pacing)
    open_first(ann)
    replying = Server.replies.send(id, "Which part?", true)
    _ = worlds.secretly(owner: ann, outsiders: [cy], () => ann.post_call(replying))
    try_as_performer(cy, scene, code_of(id))
  })
}

test "a writer can't tell that their note has been set aside" {
  set_time_limit(5m)
  two_worlds.run(play, worlds => {
    Cast { ann, bo, scene, .. } = warm_up()
    id = give_note(bo, scene, :pacing)
    _ = worlds.secretly(
      owner: ann,
      outsiders: [bo],
      () => ann.post_call(Server.offers.set_aside(as_offered(scene, id))),
    )
    try_as_performer(bo, scene, code_of(id))
  })
}

// Raising the allowance is how a performer asks to be told.
const ways_to_ask: [Str] = ["POST /_calls/weeks/set_allowance", "POST /_calls/scenes/share"]

test "a performer with no allowance left can't tell that a note is waiting" {
  set_time_limit(5m)
  anns_role = each(Role.member, :facilitator)
  two_worlds.run(play, worlds => {
    Cast { ann, bo, scene, .. } = warm_up(anns_role)
    allow(ann, 0)
    reply = worlds.secretly(owner: bo, outsiders: [ann], () => offer_for_code(bo, scene))
    try_as_performer(ann, scene, reply.body)
  }, except: ways_to_ask)
}

test "a performer with room to spare can't tell that an offer's writer has another waiting" {
  set_time_limit(5m)
  anns_role = each(Role.member, :facilitator)
  two_worlds.run(
    play,
    worlds => {
      Cast { ann, bo, scene, .. } = warm_up(anns_role)
      allow(ann, 9)
      _ = give_note(bo, scene, :voice, "Speak up.")
      reply = worlds.secretly(owner: bo, outsiders: [ann], () => offer_for_code(bo, scene))
      try_as_performer(ann, scene, reply.body)
    },
    except: ["POST /_calls/offers/open", "POST /_calls/offers/set_aside"],
  )
}

test "the group can't tell how much of an allowance has been used" {
  set_time_limit(5m)
  two_worlds.run(play, worlds => {
    Cast { ann, bo, cy, scene, .. } = warm_up()
    id = give_note(bo, scene, :pacing)
    opening = Server.offers.open(first_offer(ann))
    _ = worlds.secretly(owner: ann, outsiders: [cy], () => ann.post_call(opening))
    try_as_performer(cy, scene, code_of(id))
  })
}

// ## Removed notes

test "a performer can't tell that a note was written and then removed" {
  set_time_limit(5m)
  anns_role = each(Role.member, :facilitator)
  two_worlds.run(play, worlds => {
    Cast { ann, bo, fay, scene, .. } = warm_up(anns_role)
    reply = worlds.secretly(owner: bo, outsiders: [ann], () => {
      id = give_note(bo, scene, :pacing)
      removal = fay.post_call(Server.moderation.remove(as_it_stands(fay, id), "Unkind."))
      Reply { ..removal, body: code_of(id) }
    })

    try_as_performer(ann, scene, reply.body)
  })
}

test "neither its performer nor the group can tell why an opened note was removed" {
  set_time_limit(5m)
  anns_role = each(Role.member, :facilitator)
  two_worlds.run(play, worlds => {
    Cast { ann, bo, cy, fay, scene } = warm_up(anns_role)
    id = give_note(bo, scene, :pacing)
    open_first(ann)
    seen = as_it_stands(fay, id)
    _ = worlds.secretly_either(
      owner: bo,
      outsiders: [ann, cy],
      () => fay.post_call(Server.moderation.remove(seen, "Unkind.")),
      () => fay.post_call(Server.moderation.remove(seen, "She isn't ready for this.")),
    )

    try_as_facilitator(ann, seen)
  })
}

test "a performer can't tell that a note which they set aside has been removed" {
  set_time_limit(5m)
  anns_role = each(Role.member, :facilitator)
  two_worlds.run(
    play,
    worlds => {
      Cast { ann, bo, fay, scene, .. } = warm_up(anns_role)
      id = give_note(bo, scene, :pacing)
      ann.send(Server.offers.set_aside(as_offered(scene, id)))
      seen = as_it_stands(fay, id)
      removing = Server.moderation.remove(seen, "Unkind.")
      _ = worlds.secretly(owner: bo, outsiders: [ann], () => fay.post_call(removing))
      try_as_performer(ann, scene, code_of(id))
      try_as_facilitator(ann, seen)
    },
    except: ["POST /_calls/offers/bring_back"],
  )
}

test "once a note is removed, its writer can't tell that there was a reply which they hadn't read" {
  set_time_limit(5m)
  two_worlds.run(play, worlds => {
    Cast { ann, bo, fay, scene, .. } = warm_up()
    id = give_note(bo, scene, :pacing)
    open_first(ann)
    replying = Server.replies.send(id, "Say that to my face.", true)
    _ = worlds.secretly(owner: fay, outsiders: [bo], () => ann.post_call(replying))
    remove_note(fay, id)
    try_as_facilitator(bo, as_it_stands(bo, id))
  })
}

// ## Having notes read first

// Bo's answer and his second note are held in only one of the worlds.
test "no other member can tell whether a performer's switch is on, even one who writes to them" {
  set_time_limit(5m)
  two_worlds.run(play, worlds => {
    Cast { ann, bo, cy, scene, .. } = warm_up()
    id = give_note(bo, scene, :pacing)
    open_first(ann)
    send_reply(ann, id, "Which part?", asks_for_answer: true)
    turning_on = Server.holding.set_read_first(true)
    _ = worlds.secretly(
      owner: ann,
      outsiders: [bo, cy, anonymous()],
      () => ann.post_call(turning_on),
    )
    send_reply(bo, id, "The letter.")
    _ = give_note(bo, scene, :voice)
  })
}

// Turning the switch off is how a performer asks for what's held.
const releasing: [Str] = ["POST /_calls/holding/set_read_first"]

test "a performer with room to spare can't tell that a note is held" {
  set_time_limit(5m)
  anns_role = each(Role.member, :facilitator)
  two_worlds.run(play, worlds => {
    Cast { ann, bo, scene, .. } = warm_up(anns_role)
    set_switch(ann, true)
    reply = worlds.secretly(owner: bo, outsiders: [ann], () => offer_for_code(bo, scene))
    try_as_performer(ann, scene, reply.body)
  }, except: releasing)
}

// `two_worlds` would repeat her reply up to the limit, which a held answer counts toward. So this
// sends her replies itself.
test "a performer can't tell that an answer is held, short of reaching the limit on replies" {
  set_time_limit(5m)
  anns_role = each(Role.member, :facilitator)
  two_worlds.run(
    play,
    worlds => {
      Cast { ann, bo, fay, scene, .. } = warm_up(anns_role)
      set_switch(ann, true)
      id = give_note(bo, scene, :pacing)
      mark(fay, id)
      open_first(ann)
      send_reply(ann, id, "Which part?", asks_for_answer: true)
      answering = Server.replies.send(id, "The letter.", false)
      _ = worlds.secretly(owner: bo, outsiders: [ann], () => bo.post_call(answering))
      for is_asking in [false, true] { send_reply(ann, id, "Hello?", asks_for_answer: is_asking) }
      try_as_facilitator(ann, as_it_stands(ann, id))
    },
    except: releasing + ["POST /_calls/replies/send"],
  )
}

// Here she doesn't reply again, so the held answer stays the latest thing on any of her notes.
test "a performer who is waiting can't tell from that or from the order that an answer is held" {
  set_time_limit(5m)
  anns_role = each(Role.member, :facilitator)
  two_worlds.run(
    play,
    worlds => {
      Cast { ann, bo, cy, scene, .. } = warm_up(anns_role)
      allow(ann, 3)
      (id, _) = (give_note(bo, scene, :pacing), give_note(cy, scene, :voice))
      open_first(ann)
      send_reply(ann, id, "Which part?", asks_for_answer: true)
      wait(1m)
      open_first(ann)
      set_switch(ann, true)
      wait(1m)
      answering = Server.replies.send(id, "The letter.", false)
      _ = worlds.secretly(owner: bo, outsiders: [ann], () => bo.post_call(answering))
      try_as_facilitator(ann, as_it_stands(ann, id))
    },
    except: releasing + ["POST /_calls/replies/send"],
  )
}

// ## Scenes that are down

test "the group can't tell what a scene that's down says, or its thread, or why it's down" {
  set_time_limit(5m)
  two_worlds.run(play, worlds => {
    Cast { ann, bo, cy, fay, scene } = warm_up()
    _ = give_note(bo, scene, :pacing)
    open_first(ann)
    _ = give_note(bo, scene, :voice)
    _ = worlds.secretly_either(
      owner: ann,
      outsiders: [bo, cy, anonymous()],
      () => reword_and_take_down(ann, fay, scene, "Bo can't act"),
      () => reword_and_take_down(ann, fay, scene, "Cy mumbles"),
    )
  })
}

fn reword_and_take_down(performer: TestClient, staff: TestClient, scene: Str, words: Str) -> Reply {
  details = SceneDetails { title: words, about: words, question: words }
  _ = performer.send(
    Server.scenes.update(scene, Edit.of(as_shown(staff, scene).value.details, details))
  )
  performer.send(Server.comments.add(scene, words))
  staff.post_call(Server.takedowns.take_down(as_shown(staff, scene), "It says: {words}"))
}
