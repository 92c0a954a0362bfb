// A note takes 50 replies: what the server then refuses, and what the pages say.
import test_tabs
import server/scenarios { wait }
import ./cast {
  Cast, allow, gather, give_note, mark, open_first, remove_note, replies_seen_by, send_reply,
  set_switch, subjects_at,
}
import ./conversing {
  answered, answering_on, ask, count_beside_from_me, offer, open_next, say, waiting,
}
import ./main { play }
import ./replies

with scenarios, test_tabs

test "a note takes up to 50 replies" {
  play(() => {
    Cast { ann, bo, scene, .. } = gather()
    (first, second) = (give_note(bo, scene, :pacing), give_note(bo, scene, :voice))
    allow(ann, 2)
    for _ in 0..2 { open_first(ann) }
    replying = Server.replies.send(first, "Which part?", true)
    for _ in 0..50 { ann.send(replying) }
    expect ann.send(replying) fails e and e.message.contains("limit of 50 replies")
    expect bo.send(replying) fails e and e.message.contains("limit of 50 replies")
    ann.send(Server.replies.send(second, "Thanks.", false))
  })
}

test "held answers count toward the limit on replies" {
  play(() => {
    everyone = gather(is_switch_on: true)
    Cast { ann, bo, .. } = everyone
    id = everyone.ask_which_part()
    for _ in 0..24 {
      send_reply(bo, id, "The letter.")
      send_reply(ann, id, "Which part?", asks_for_answer: true)
    }

    send_reply(bo, id, "The letter.")
    expect replies_seen_by(ann, id) == List.filled(25, Text("Which part?"))
    expect send_reply(ann, id, "Hello?") fails e and e.message.contains("limit of 50")
  })
}

test "nobody waits for an answer to a note that has 50 replies" {
  play(() => {
    Cast { ann, bo, scene, .. } = gather(allowance: 3)
    id = offer(bo, scene, :pacing)
    open_next(ann)
    for _ in 0..49 { ask(ann, id) }
    (anns, bos) = (ann.open_tab("/for-me"), bo.open_tab("/"))
    expect answering_on(anns) == [waiting] and count_beside_from_me(bos) == ["1"]

    ask(ann, id)
    expect answering_on(anns) == [] and count_beside_from_me(bos) == []
  })
}

test "an answer that's the 50th reply ends the wait, but isn't announced while it's held" {
  is_switch_on = each(false, true)
  play(() => {
    Cast { ann, bo, fay, scene, .. } = gather(allowance: 3)
    id = offer(bo, scene, :pacing)
    open_next(ann)
    set_switch(ann, is_switch_on)
    for _ in 0..49 { ask(ann, id) }
    say(bo, id, "The letter.")
    anns = ann.open_tab("/for-me")
    expect if is_switch_on { answering_on(anns) == [] } else { answering_on(anns) == [answered] }

    mark(fay, id)
    wait(1m)
    expect answering_on(anns) == [answered]
  })
}

const at_limit = "This conversation has reached its limit."
const asked = "Ann would like an answer."

type Fiftieth = question | answer | held_answer

test "at 50 replies, both people are told of the limit in place of Reply" {
  set_time_limit(2m)
  last = Fiftieth.all[each(0..3)]
  play(() => {
    Cast { ann, bo, fay, scene, .. } = gather(allowance: 3)
    id = offer(bo, scene, :pacing)
    open_next(ann)
    set_switch(ann, last is :held_answer)
    for _ in 0..49 { ask(ann, id) }
    (anns, bos, fays) = (ann.open_tab("/for-me"), bo.open_tab("/from-me"), fay.open_tab("/desk"))
    expect [anns, bos].all(tab => tab.is_visible("Reply") and not tab.is_visible(at_limit))
    expect bos.is_visible(asked)

    if last is :question { ask(ann, id) } else { say(bo, id, "The letter.") }
    expect [anns, bos].all(tab => not tab.is_visible("Reply") and tab.is_visible(at_limit))
    expect not bos.is_visible(asked) and not fays.is_visible(at_limit)
    expect if last is :answer { answering_on(anns) == [answered] } else { answering_on(anns) == [] }

    // A removed note's replies are hidden from its writer, and so is their number.
    remove_note(fay, id)
    wait(1m)
    expect not bos.is_visible(at_limit)
  })
}

test "a reply that's being written at the limit can't be sent, but its words aren't lost" {
  set_time_limit(2m)
  play(() => {
    Cast { ann, bo, scene, .. } = gather(allowance: 3)
    id = offer(bo, scene, :pacing)
    open_next(ann)
    for _ in 0..49 { ask(ann, id) }
    (anns, bos) = (ann.open_tab("/for-me"), bo.open_tab("/from-me"))
    for tab in [anns, bos] { tab.click("Reply") }
    bos.type("Your reply to Ann", "The letter.")
    anns.type("Your reply to Bo", "Hello?")
    anns.click("Send")
    wait(5s)
    expect [anns, bos].all(tab => not tab.is_visible("Send") and tab.is_visible(at_limit))
    expect bos.screen().contains("The letter.") and not anns.is_visible("Dismiss")
  })
}

test "a note that has 50 replies doesn't come first in From me" {
  play(() => {
    Cast { ann, bo, scene, .. } = gather(allowance: 3)
    id = offer(bo, scene, :pacing)
    open_next(ann)
    for _ in 0..50 { ask(ann, id) }
    _ = offer(bo, scene, :voice)
    expect subjects_at(bo, "/from-me") == ["Voice", "Pacing"]
  })
}
