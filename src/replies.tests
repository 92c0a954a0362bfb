import test_tabs { css }
import server/scenarios { wait }
import ./cast { Cast, allow, gather, give_note, open_first, send_reply, subjects_on }
import ./main { play }
import ./notes

with scenarios

test "a performer replies, and the writer answers because they were asked to" with test_tabs {
  play(() => {
    Cast { ann, bo, cy, fay, scene } = gather()
    id = give_note(bo, scene, :pacing)
    _ = give_note(bo, scene, :voice)
    allow(ann, 1)
    open_first(ann)
    anns = ann.open_tab("/notes/{id}")
    anns.click("Reply")
    anns.type("Your reply to Bo", "Which part?")
    anns.click("Let Bo answer")
    anns.click("Send")

    bos = bo.open_tab("/from-me")
    expect subjects_on(bos) == ["Pacing", "Voice"]
    expect bos.is_visible("Ann would like an answer.")
    bos.click("Reply")
    bos.type("Your reply to Ann", "The door.")
    bos.click("Send")
    expect bos.texts(css(".reply .words")) == ["Which part?", "The door."]
    expect bos.texts(css(".reply strong")) == ["Ann", "Bo"] and not bos.is_visible("Reply")
    expect fay.send(Server.notes.one(id)).replies.size == 2
    expect cy.send(Server.notes.one(id)) fails e and e.kind is :not_found
  })
}

test "replies are no way round the allowance" {
  play(() => {
    Cast { ann, bo, cy, fay, scene } = gather()
    id = give_note(bo, scene, :pacing)
    (inviting, closing) =
      (Server.replies.send(id, "More?", true), Server.replies.send(id, "Thanks.", false))
    expect ann.send(inviting) fails e and e.kind is :not_found
    expect bo.send(inviting) fails e and e.kind is :forbidden

    allow(ann, 1)
    open_first(ann)
    expect bo.send(inviting) fails e and e.message.contains("asks you to")
    ann.send(inviting)
    ann.send(closing)
    expect bo.send(inviting) fails e and e.message.contains("asks you to")

    ann.send(inviting)
    expect cy.send(inviting) fails e and e.kind is :not_found
    expect fay.send(inviting) fails e and e.kind is :forbidden
    bo.send(inviting)
    expect bo.send(inviting) fails e and e.message.contains("asks you to")
  })
}

test "an answer that's no longer wanted is refused, and can be sent once it's asked for again"
    with test_tabs {
  play(() => {
    Cast { ann, bo, scene, .. } = gather(allowance: 3)
    id = give_note(bo, scene, :pacing)
    open_first(ann)
    send_reply(ann, id, "Which part?", asks_for_answer: true)
    bos = bo.open_tab("/from-me")
    bos.click("Reply")
    bos.type("Your reply to Ann", "The letter")
    send_reply(ann, id, "Never mind")
    wait(5s)
    bos.click("Send")
    expect bos.is_visible("You can only answer when the performer asks you to.")
    expect bos.value("Your reply to Ann") == "The letter"

    send_reply(ann, id, "Go on", asks_for_answer: true)
    bos.click("Send")
    expect ann.open_tab("/for-me").texts(css(".reply .words"))
      == ["Which part?", "Never mind", "Go on", "The letter"]
  })
}
