import test_tabs { css }
import server/scenarios { wait }
import ./cast { Cast, allow, gather, give_note, open_first, subjects_on, words_seen_by }
import ./main { play }
import ./scenes

with scenarios

test "a sealed note can be read by its writer and the facilitator, and nobody else" with test_tabs {
  play(() => {
    Cast { ann, bo, cy, fay, scene } = gather()
    tab = bo.open_tab("/scenes/{scene}")
    tab.click("Voice")
    tab.type("Your note", "Speak up.")
    tab.click("Seal and offer")
    expect tab.value("Your note") == ""
    _ = give_note(cy, scene, :pacing, "Slow down.")

    tab.click("From me")
    expect subjects_on(tab) == ["Voice"] and tab.texts(css(".letter")) == ["Speak up."]
    expect tab.is_visible("For Ann, on The Visit") and tab.is_visible("Sealed")
    expect words_seen_by(fay, scene) == ["Slow down.", "Speak up."]
    expect words_seen_by(cy, scene) == ["Slow down."]
    expect words_seen_by(ann, scene) == []
  })
}

test "a note needs a subject, and what was typed stays" with test_tabs {
  play(() => {
    Cast { bo, scene, .. } = gather()
    tab = bo.open_tab("/scenes/{scene}")
    tab.type("Your note", "Speak up.")
    tab.click("Seal and offer")
    expect tab.count(css(".field-error")) == 1 and tab.value("Your note") == "Speak up."
    expect words_seen_by(bo, scene) == []
  })
}

test "nobody offers a note on their own scene, or on a closed one" with test_tabs {
  play(() => {
    Cast { ann, bo, scene, .. } = gather()
    expect not ann.open_tab("/scenes/{scene}").is_visible("Seal and offer")
    expect give_note(ann, scene, :pacing) fails e and e.message.contains("your own scene")
    ann.send(Server.scenes.set_closed(scene, true))
    expect not bo.open_tab("/scenes/{scene}").is_visible("Seal and offer")
    expect give_note(bo, scene, :pacing) fails e and e.message.contains("has closed")
  })
}

test "a writer edits a sealed note, and then takes it back" with test_tabs {
  play(() => {
    Cast { bo, fay, scene, .. } = gather()
    _ = give_note(bo, scene, :pacing)
    tab = bo.open_tab("/from-me")
    tab.click("Edit")
    tab.click("Voice")
    tab.type("Your note", "Speak up.")
    tab.click("Save")
    expect subjects_on(tab) == ["Voice"] and words_seen_by(fay, scene) == ["Speak up."]
    tab.click("Take back")
    tab.click("Delete it")
    expect tab.is_visible("You haven't offered a note yet") and words_seen_by(fay, scene) == []
  })
}

test "nobody else can edit a note, take it back, or test a guess at it" with test_tabs {
  play(() => {
    Cast { ann, bo, cy, fay, scene } = gather()
    id = give_note(bo, scene, :pacing, "Slow down.")
    message = Message { subject: :pacing, words: "Slow down." }
    revising = Server.writing.revise(id, Edit.of(message, Message { ..message, words: "Give up." }))
    taking_back = Server.writing.take_back(id, Seen.of(message))
    for other in [ann, cy] {
      expect other.send(revising) fails e and e.kind is :not_found
      expect other.send(taking_back) fails e and e.kind is :not_found
    }

    expect not fay.open_tab("/scenes/{scene}").is_visible("Edit")
    expect fay.send(revising) fails e and e.kind is :forbidden
    expect fay.send(taking_back) fails e and e.kind is :forbidden
  })
}

test "a note is offered once, whatever the network does" with test_tabs {
  play(() => {
    Cast { bo, scene, .. } = gather()
    tab = bo.open_tab("/scenes/{scene}")
    tab.click("Voice")
    tab.type("Your note", "Speak up.")
    tab.set_network(each(:lost_request(1), :lost_reply(1), :repeat(5s)))
    tab.click("Seal and offer")
    wait(45s)
    expect words_seen_by(bo, scene) == ["Speak up."]
  })
}

test "a writer whose note is opened while they edit it is told why it wasn't saved" with test_tabs {
  play(() => {
    Cast { ann, bo, scene, .. } = gather()
    id = give_note(bo, scene, :pacing, "Slow down.")
    tab = bo.open_tab("/from-me")
    tab.click("Edit")
    tab.type("Your note", "Speed up.")
    allow(ann, 1)
    open_first(ann)
    wait(3s)
    tab.click("Save")
    expect tab.is_visible("That note has been opened, so it can't be changed or taken back.")
    expect tab.texts(css(".note .badge")) == ["Opened"]
    expect ann.send(Server.notes.one(id)).message.words == "Slow down."
  })
}
