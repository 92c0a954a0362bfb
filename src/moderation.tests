import calls { Edit }
import test_tabs { css }
import server/scenarios
import ./cast {
  Cast, allow, as_it_stands, as_read, as_written, first_offer, gather, give_note, open_first,
  put_back_note, remove_note, subjects_offered, words_seen_by,
}
import ./desk
import ./main { play }
import ./offers
import ./people { invited }
import ./replies
import ./scenes { share_scene }
import ./writing

with scenarios

test "an edit or a reply puts a note back to be read, and can't be marked as read unseen" {
  play(() => {
    Cast { ann, bo, fay, scene, .. } = gather()
    id = give_note(bo, scene, :pacing)
    first_reading = as_read(fay, id)
    fay.send(Server.moderation.mark_read(first_reading))
    change = Edit.of(first_reading.value.message, Message { subject: :pacing, words: "Give up." })
    _ = bo.send(Server.writing.revise(id, change))
    expect fay.send(Server.moderation.mark_read(first_reading)) fails e
      and e.code == "changed_elsewhere"
    expect fay.send(Server.desk.unread_count()) == 1

    second_reading = as_read(fay, id)
    fay.send(Server.moderation.mark_read(second_reading))
    allow(ann, 1)
    open_first(ann)
    ann.send(Server.replies.send(id, "Ouch.", false))
    expect fay.send(Server.moderation.mark_read(second_reading)) fails e
      and e.code == "changed_elsewhere"
    expect fay.send(Server.desk.unread_count()) == 1
  })
}

test "the facilitator removes an unkind offer, tells its writer why, and can undo it"
    with test_tabs {
  play(() => {
    Cast { ann, bo, cy, fay, scene } = gather()
    id = give_note(bo, scene, :voice, "Give up.")
    _ = give_note(cy, share_scene(ann, "Night Bus"), :pacing)
    allow(ann, 1)
    stale_offer = first_offer(ann)

    tab = fay.open_tab("/scenes/{scene}")
    tab.click("Remove")
    tab.type("Tell Bo why", "Say what would help.")
    tab.click("Remove it")
    expect subjects_offered(ann) == [:pacing]
    expect ann.send(Server.offers.open(stale_offer)) fails e and e.kind is :not_found
    bos = bo.open_tab("/from-me")
    expect bos.has_text(css(".note"), "Say what would help.") and not bos.is_visible("Take back")
    taking_back = Server.writing.take_back(id, as_written(bo, id))
    expect bo.send(taking_back) fails e and e.message.contains("has removed")

    tab.click("Put it back")
    expect subjects_offered(ann) == [:voice]
  })
}

test "removing an opened note hides it and its replies, and gives no allowance back" {
  play(() => {
    Cast { ann, bo, fay, scene, .. } = gather()
    id = give_note(bo, scene, :voice)
    allow(ann, 1)
    open_first(ann)
    replying = Server.replies.send(id, "Say that to my face.", true)
    ann.send(replying)
    remove_note(fay, id, reason: "Let's talk on Tuesday.")
    expect words_seen_by(ann, scene) == [] and ann.send(Server.offers.my_week()).left == 0
    expect bo.send(Server.notes.one(id)).replies.is_empty()
    expect fay.send(Server.notes.one(id)).replies.size == 1
    expect bo.send(replying) fails e and e.message.contains("has removed")
    expect ann.send(replying) fails e and e.kind is :not_found
  })
}

test "a member can't remove or restore a note, and nor can a facilitator on their own scene"
    with test_tabs {
  play(() => {
    Cast { bo, fay, .. } = gather()
    id = give_note(bo, share_scene(fay, "Warm-up"), :voice)
    expect not bo.open_tab("/from-me").is_visible("Remove")
    seen = as_it_stands(bo, id)
    for call in [Server.moderation.remove(seen, "No."), Server.moderation.restore(seen)] {
      expect bo.send(call) fails e and e.kind is :forbidden
      expect fay.send(call) fails e and e.kind is :not_found
    }
  })
}

test "another facilitator looks after the notes on a facilitator's scene, even once they're open" {
  play(() => {
    Cast { ann, bo, fay, scene, .. } = gather(anns_role: :facilitator)
    id = give_note(bo, scene, :voice, "Give up.")
    expect words_seen_by(fay, scene) == ["Give up."]
    allow(ann, 1)
    open_first(ann)
    removing = Server.moderation.remove(as_it_stands(ann, id), "Unkind.")
    expect ann.send(removing) fails e and e.message.contains("Ask another facilitator")
    fay.send(removing)
    expect words_seen_by(ann, scene) == []
    restoring = Server.moderation.restore(as_it_stands(fay, id))
    expect ann.send(restoring) fails e and e.kind is :not_found
  })
}

test "a facilitator's own note is for another facilitator to mark as read or put back"
    with test_tabs {
  play(() => {
    Cast { ann, fay, scene, .. } = gather()
    (gus, _) = invited("Gus", :facilitator)
    id = give_note(gus, scene, :pacing, "Give up.")
    allow(ann, 1)
    expect fay.send(Server.desk.unread_count()) == 1 and gus.send(Server.desk.unread_count()) == 0
    expect gus.send(Server.desk.list(:unread, 1)).notes.is_empty()
    expect gus.send(Server.moderation.mark_read(as_read(gus, id))) fails e and e.kind is :forbidden
    expect not gus.open_tab("/from-me").is_visible("Mark as read")

    remove_note(fay, id)
    written = as_written(gus, id)
    change = Edit.of(written.value, Message { subject: :pacing, words: "Slow down." })
    expect put_back_note(gus, id) fails e and e.kind is :forbidden
    expect gus.send(Server.writing.revise(id, change)) fails e and e.kind is :forbidden
    expect gus.send(Server.writing.take_back(id, written)) fails e and e.kind is :forbidden
    for address in ["/from-me", "/scenes/{scene}", "/desk?tray=removed"] {
      tab = gus.open_tab(address)
      expect tab.is_visible("Give up.") and tab.count(css(".note button")) == 0
    }

    expect subjects_offered(ann) == []
    put_back_note(fay, id)
    expect subjects_offered(ann) == [:pacing]
  })
}

test "the only facilitator can remove their own note, but not mark it as read or put it back"
    with test_tabs {
  play(() => {
    Cast { fay, scene, .. } = gather()
    id = give_note(fay, scene, :pacing)
    expect fay.send(Server.moderation.mark_read(as_read(fay, id))) fails e and e.kind is :forbidden
    tab = fay.open_tab("/desk?tray=sealed")
    tab.click("Remove")
    expect tab.screen().contains("you won't be able to put it back")
    tab.type("Tell Facilitator why", "Too blunt.")
    tab.click("Remove it")
    expect fay.send(Server.notes.one(id)).status == :removed("Too blunt.")
    expect put_back_note(fay, id) fails e and e.kind is :forbidden
  })
}
