import test_tabs { css }
import server/scenarios { wait }
import ./cast { Cast, allow, as_read, gather, give_note, open_first, remove_note }
import ./main { play }
import ./moderation
import ./people { invited }
import ./scenes { share_scene }

with scenarios

test "the desk sorts notes into trays, without those on the facilitator's own scene"
    with test_tabs {
  play(() => {
    Cast { ann, bo, fay, scene, .. } = gather()
    ids = ["One", "Two", "Three", "Four"].map(words => give_note(bo, scene, :pacing, words))
    _ = give_note(bo, share_scene(fay, "Warm-up"), :pacing, "Five")
    allow(ann, 1)
    open_first(ann)
    remove_note(fay, ids[1])
    fay.send(Server.moderation.mark_read(as_read(fay, ids[2])))

    tab = fay.open_tab("/desk")
    expect tab.texts(css(".letter")) == ["Four", "One"] and tab.texts(css("nav .badge")) == ["2"]
    tab.click(css("[role=tab]", text: "Sealed"))
    expect tab.texts(css(".letter")) == ["Four", "Three"]
    tab.click("Mark as read")
    expect tab.texts(css("nav .badge")) == ["1"]
    tab.click(css("[role=tab]", text: "Opened"))
    expect tab.texts(css(".letter")) == ["One"]
    tab.click(css("[role=tab]", text: "Removed"))
    expect tab.texts(css(".letter")) == ["Two"]
  })
}

test "a full tray comes in pages" with test_tabs {
  play(() => {
    Cast { bo, fay, scene, .. } = gather()
    for number in 1..=22 { _ = give_note(bo, scene, :pacing, "{number}") }
    expect fay.send(Server.desk.list(:sealed, each(-1, 1))).notes.size == 20
    tab = fay.open_tab("/desk")
    tab.click("Next page")
    expect tab.texts(css(".letter")) == ["2", "1"]
    for page in [2, 99] {
      last = fay.send(Server.desk.list(:sealed, page))
      expect last.page_count == 2 and last.notes.map(note => Text(note.message.words)) == ["2", "1"]
    }
  })
}

test "a member has no desk" with test_tabs {
  play(() => {
    Cast { ann, bo, scene, .. } = gather()
    id = give_note(bo, scene, :pacing)
    expect not bo.open_tab("/").is_visible("Desk") and ann.send(Server.desk.unread_count()) == 0
    expect ann.send(Server.desk.list(:sealed, 1)) fails e and e.kind is :forbidden
    expect bo.send(Server.moderation.mark_read(as_read(bo, id))) fails e and e.kind is :forbidden
  })
}

test "a desk that's open is cleared when its facilitator is demoted or switched off"
    with test_tabs {
  play(() => {
    Cast { bo, fay, scene, .. } = gather()
    (gus, gus_id) = invited("Gus", :facilitator)
    _ = give_note(bo, scene, :pacing, "Slow down.")
    tab = gus.open_tab("/desk")
    expect tab.is_visible("Slow down.")
    fay.send(
      each(Server.people.set_role(gus_id, :member), Server.people.set_disabled(gus_id, true))
    )
    _ = give_note(bo, scene, :voice, "Speak up.")
    wait(5s)
    expect not tab.is_visible("Slow down.") and not tab.received_text().contains("Speak up.")
  })
}
