import calls { Seen }
import test_tabs { css }
import server/scenarios { TestClient, kill, start, wait }
import ./account { facilitator, joined }
import ./cast {
  Cast, allow, as_it_stands, as_offered, first_offer, gather, give_note, mark, open_first,
  put_back_note, remove_note, replies_seen_by, reword, send_reply, set_switch, subjects_at,
  subjects_offered, words_seen_by,
}
import ./comments
import ./desk
import ./main { play }
import ./moderation
import ./notes
import ./offers
import ./overview
import ./people { id_of }
import ./roles { Role }
import ./scenes { share_scene }

with scenarios, test_tabs

fn is_on(performer: TestClient) -> Bool { performer.send(Server.offers.my_week()).is_read_first }

test "the switch starts off, is each person's own, and stays as they leave it" {
  play(() => {
    Cast { ann, bo, .. } = gather()
    expect not is_on(ann)
    set_switch(ann, true)
    set_switch(bo, false)
    kill()
    start([])
    wait(168h)
    expect is_on(ann) and not is_on(bo)
    set_switch(ann, false)
    expect not is_on(ann)
  })
}

// ## Held notes

test "a note is held until those very words are marked as read" {
  play(() => {
    Cast { ann, bo, fay, scene, .. } = gather(is_switch_on: true)
    allow(ann, 2)
    untouched = ann.send(Server.offers.my_week())
    expect untouched.offers == [] and untouched.left == 2
    id = give_note(bo, scene, :pacing, "Slow down.")
    expect ann.send(Server.offers.my_week()) == untouched

    old_words = as_it_stands(fay, id)
    fay.send(Server.moderation.release(old_words))
    expect subjects_offered(ann) == [:pacing]
    shown = first_offer(ann)
    reword(bo, id, "Take a breath.")
    expect ann.send(Server.offers.open(shown)) fails e and e.kind is :not_found
    expect ann.send(Server.offers.set_aside(shown)) fails e and e.kind is :not_found
    expect fay.send(Server.moderation.release(old_words)) fails e and e.code == "changed_elsewhere"
    expect ann.send(Server.offers.my_week()) == untouched

    mark(fay, id)
    open_first(ann)
    expect words_seen_by(ann, scene) == ["Take a breath."]
  })
}

test "a held note takes no room, holds up its writer's later ones, and keeps its turn" {
  play(() => {
    Cast { ann, bo, cy, fay, scene } = gather(is_switch_on: true)
    pacing = give_note(bo, scene, :pacing)
    others = [
      give_note(bo, scene, :voice),
      give_note(cy, scene, :feeling),
      give_note(joined("Di"), scene, :staging),
    ]

    allow(ann, 2)
    for id in others { mark(fay, id) }
    expect subjects_offered(ann) == [:feeling, :staging]
    mark(fay, pacing)
    expect subjects_offered(ann) == [:pacing, :feeling]
    open_first(ann)
    expect subjects_offered(ann) == [:feeling]
    allow(ann, 3)
    expect subjects_offered(ann) == [:feeling, :staging]
    allow(ann, 4)
    expect subjects_offered(ann) == [:voice, :feeling, :staging]
  })
}

test "the switch holds the unread notes that were already waiting, until it's turned off" {
  play(() => {
    Cast { ann, bo, cy, fay, scene } = gather()
    allow(ann, 3)
    _ = give_note(bo, scene, :pacing, "Slow down.")
    mark(fay, give_note(cy, scene, :voice))
    _ = give_note(joined("Di"), scene, :staging)
    open_first(ann)
    set_switch(ann, true)
    expect subjects_offered(ann) == [:voice] and words_seen_by(ann, scene) == ["Slow down."]

    kill()
    start([])
    wait(168h)
    allow(ann, 2)
    expect subjects_offered(ann) == [:voice]
    set_switch(ann, false)
    expect subjects_offered(ann) == [:voice, :staging]
  })
}

test "a note on any scene is still held when it's put back, or brought back" {
  play(() => {
    Cast { ann, bo, cy, fay, scene } = gather()
    allow(ann, 2)
    ann.send(Server.offers.set_aside(as_offered(scene, give_note(bo, scene, :pacing))))
    set_switch(ann, true)
    voice = give_note(cy, share_scene(ann, "Night Bus"), :voice)
    remove_note(fay, voice)
    put_back_note(fay, voice)
    ann.send(Server.offers.bring_back())
    expect subjects_offered(ann) == []
    set_switch(ann, false)
    expect subjects_offered(ann) == [:pacing, :voice]
  })
}

test "a note goes by its writer's role when they last wrote or edited it" {
  play(() => {
    Cast { ann, bo, fay, scene, .. } = gather(is_switch_on: true)
    allow(ann, 1)
    id = give_note(bo, scene, :pacing)
    fay.send(Server.people.set_role(id_of(fay, "Bo"), :facilitator))
    expect subjects_offered(ann) == []
    reword(bo, id, "Take a breath.")
    expect subjects_offered(ann) == [:pacing]
    fay.send(Server.people.set_role(id_of(fay, "Bo"), :member))
    expect subjects_offered(ann) == [:pacing]
    reword(bo, id, "Give up.")
    expect subjects_offered(ann) == []
  })
}

// ## Held answers

test "an answer is held until its note is marked as read, and then appears in the order sent" {
  play(() => {
    everyone = gather(is_switch_on: true)
    Cast { ann, bo, fay, .. } = everyone
    id = everyone.ask_which_part()
    before_his_answer = as_it_stands(fay, id)
    send_reply(bo, id, "The letter.")
    for reader in [bo, fay] {
      expect replies_seen_by(reader, id) == ["Which part?", "The letter."]
    }

    expect send_reply(bo, id, "And the door.") fails e and e.kind is :forbidden
    expect fay.send(Server.moderation.mark_read(Seen.of(before_his_answer.value.reading))) fails e
      and e.code == "changed_elsewhere"
    expect fay.send(Server.moderation.release(before_his_answer)) fails e
      and e.code == "changed_elsewhere"
    expect replies_seen_by(ann, id) == ["Which part?"]

    send_reply(ann, id, "Never mind")
    expect replies_seen_by(ann, id) == ["Which part?", "Never mind"]
    expect subjects_at(fay, "/desk") == ["Pacing (held)"]
    mark(fay, id)
    expect replies_seen_by(ann, id) == ["Which part?", "The letter.", "Never mind"]
    expect subjects_at(fay, "/desk") == []
    send_reply(ann, id, "Thanks")
    expect replies_seen_by(ann, id) == ["Which part?", "The letter.", "Never mind", "Thanks"]
    expect subjects_at(fay, "/desk") == ["Pacing"]
  })
}

test "an answer isn't released by putting its note back, but for good by turning the switch off" {
  play(() => {
    everyone = gather(is_switch_on: true)
    Cast { ann, bo, fay, scene, .. } = everyone
    id = everyone.ask_which_part()
    send_reply(bo, id, "The letter.")
    remove_note(fay, id)
    expect subjects_at(fay, "/desk?tray=removed") == ["Pacing"]
    put_back_note(fay, id)
    expect subjects_at(fay, "/desk") == ["Pacing (held)"]
    expect words_seen_by(ann, scene) == ["Slow down."]
      and replies_seen_by(ann, id) == ["Which part?"]

    for is_switch_on in [false, true] {
      set_switch(ann, is_switch_on)
      expect replies_seen_by(ann, id) == ["Which part?", "The letter."]
      expect subjects_at(fay, "/desk") == ["Pacing"]
    }
  })
}

test "each answer goes by the switch and its writer's role when it was sent" {
  play(() => {
    everyone = gather()
    Cast { ann, bo, fay, .. } = everyone
    id = everyone.ask_which_part()
    send_reply(bo, id, "Before the switch.")
    for (role, words) in [
      (Role.member, "First held."),
      (:facilitator, "Not held."),
      (:member, "Next held."),
    ] {
      set_switch(ann, true)
      send_reply(ann, id, "?", asks_for_answer: true)
      fay.send(Server.people.set_role(id_of(fay, "Bo"), role))
      send_reply(bo, id, words)
    }

    // Nor does his own switch, a promotion or a restart release them.
    set_switch(bo, false)
    fay.send(Server.people.set_role(id_of(fay, "Bo"), :facilitator))
    kill()
    start([])
    expect replies_seen_by(ann, id)
      == ["Which part?", "Before the switch.", "?", "?", "Not held.", "?"]
    mark(fay, id)
    expect replies_seen_by(ann, id).size == 8
      and replies_seen_by(ann, id) == replies_seen_by(bo, id)
  })
}

// ## The desk

test "a facilitator's note isn't held, but one that they wrote as a member is" {
  play(() => {
    Cast { ann, bo, fay, scene, .. } = gather(is_switch_on: true)
    allow(ann, 2)
    _ = give_note(fay, scene, :ending)
    expect subjects_offered(ann) == [:ending]
    pacing = give_note(bo, scene, :pacing)
    fay.send(Server.people.set_role(id_of(fay, "Bo"), :facilitator))
    expect mark(bo, pacing) fails e and e.kind is :forbidden
    expect subjects_offered(ann) == [:ending]
    expect subjects_at(bo, "/desk") == ["The ending"]
      and subjects_at(fay, "/desk") == ["Pacing (held)"]
    mark(fay, pacing)
    expect subjects_offered(ann) == [:ending, :pacing]
  })
}

test "To read begins with what's held, in the order received, and a writer can't tell" {
  play(() => {
    Cast { ann, bo, cy, fay, scene } = gather(is_switch_on: true)
    dis_scene = share_scene(joined("Di"), "Night Bus")
    _ = (give_note(bo, dis_scene, :voice), give_note(bo, scene, :pacing))
    _ = (give_note(cy, dis_scene, :feeling), give_note(cy, scene, :staging))
    expect fay.send(Server.desk.unread_count()) == 4
    expect subjects_at(fay, "/desk") == ["Pacing (held)", "Staging (held)", "Feeling", "Voice"]
    expect subjects_at(fay, "/desk?tray=sealed")
      == ["Staging (held)", "Feeling", "Pacing (held)", "Voice"]
    rows = fay.send(Server.overview.this_week())
    expect rows.map(row => "{row.name} {row.is_read_first}").sorted() == ["Ann true", "Di false"]

    sent_to_bo = (bo.send(Server.notes.from_me()), bo.send(Server.scenes.list(none)))
    set_switch(ann, false)
    expect fay.send(Server.desk.unread_count()) == 4
    expect subjects_at(fay, "/desk") == ["Staging", "Feeling", "Pacing", "Voice"]
    expect (bo.send(Server.notes.from_me()), bo.send(Server.scenes.list(none))) == sent_to_bo
  })
}

test "a held answer goes by when its note was received, and what's held runs on over the pages" {
  play(() => {
    everyone = gather(is_switch_on: true)
    Cast { bo, cy, fay, scene, .. } = everyone
    answered = everyone.ask_which_part()
    bos_scene = share_scene(bo, "Night Bus")
    _ = give_note(cy, bos_scene, :staging)
    for _ in 0..19 { _ = give_note(cy, scene, :voice) }
    _ = (give_note(cy, scene, :feeling), give_note(cy, bos_scene, :ending))
    send_reply(bo, answered, "The letter.")
    expect subjects_at(fay, "/desk")
      == [Text("Pacing (held)")] + List.filled(19, Text("Voice (held)"))
    expect subjects_at(fay, "/desk?page=2") == ["Feeling (held)", "The ending", "Staging"]
  })
}

// ## The performer's page

const switch_label = "Have a facilitator read my notes first"
const notice = "Notes and answers appear once a facilitator has read them."
const warning = "No other facilitator is there to read your notes."

test "the switch is beside the weekly number, gives its exception, and is saved at once" {
  place = each("for-me", "scene", "share")
  play(() => {
    Cast { ann, scene, .. } = gather()
    tab = ann.open_tab(if place == "scene" { "/scenes/{scene}" } else { "/{place}" })
    expect tab.screen().contains("A facilitator's own notes and answers aren't held.")
    expect not tab.is_checked(switch_label) and not tab.is_visible(notice)
    for is_wanted in [true, false, true] {
      tab.click(switch_label)
      expect is_on(ann) == is_wanted and tab.is_visible(notice) == is_wanted
      tab.reload()
      expect tab.is_checked(switch_label) == is_wanted and not tab.screen().contains(warning)
    }
  })
}

test "a switch that couldn't be saved promises nothing, and goes back" {
  play(() => {
    Cast { ann, .. } = gather()
    tab = ann.open_tab("/for-me")
    tab.set_network(:offline)
    tab.click(switch_label)
    expect not tab.is_visible(notice)
    wait(2m)
    expect not tab.is_checked(switch_label) and not is_on(ann)
  })
}

test "a late press of the switch doesn't undo a later one" {
  play(() => {
    Cast { ann, .. } = gather(is_switch_on: true)
    tab = ann.open_tab("/for-me")
    tab.set_network(:late_request(5s))
    tab.click(switch_label)
    tab.set_network(:ok)
    tab.click(switch_label)
    wait(1m)
    expect is_on(ann) and tab.is_checked(switch_label)
  })
}

test "the performer's pages say the same whether or not anything is held" {
  play(() => {
    everyone = gather(is_switch_on: true)
    Cast { ann, bo, cy, fay, scene } = everyone
    id = everyone.ask_which_part()
    allow(ann, 2)
    tabs = ["/for-me", "/scenes/{scene}", "/notes/{id}"].map(address => ann.open_tab(address))
    before = tabs.map(tab => tab.screen())
    send_reply(bo, id, "The letter.")
    voice = give_note(cy, scene, :voice)
    wait(5s)
    expect tabs.map(tab => tab.screen()) == before
    expect tabs.all(
      tab => tab.is_visible(notice) and not tab.received_text().contains("The letter.")
    )
    expect not bo.open_tab("/notes/{id}").is_visible(notice)

    fays = fay.open_tab("/notes/{id}")
    for button in ["Mark as read", "Yes, mark it as read"] { fays.click(button) }
    mark(fay, voice)
    wait(5s)
    expect tabs.all(tab => tab.is_visible("The letter."))
    expect tabs[0].texts(css(".envelope h3")) == ["Voice"]
  })
}

test "a sole facilitator is warned that nobody reads her notes, which wait until someone does" {
  play(() => {
    (fay, bo, cy) = (facilitator(), joined("Bo"), joined("Cy"))
    scene = share_scene(fay, "Warm-up")
    allow(fay, 1)
    tab = fay.open_tab("/for-me")
    tab.click(switch_label)
    expect is_on(fay) and tab.screen().contains(warning)
    id = give_note(bo, scene, :pacing)
    expect subjects_offered(fay) == [] and fay.send(Server.desk.unread_count()) == 0

    fay.send(Server.people.set_role(id_of(fay, "Cy"), :facilitator))
    wait(5s)
    expect not tab.screen().contains(warning) and subjects_offered(fay) == []
    mark(cy, id)
    wait(5s)
    expect tab.texts(css(".envelope h3")) == ["Pacing"]
  })
}

test "the guide explains the switch, and what stayed with people still appears at once" {
  play(() => {
    Cast { ann, bo, scene, .. } = gather(is_switch_on: true)
    expect bo.open_tab("/guide").screen().contains(switch_label)
    bo.send(Server.comments.add(scene, "The empty chair."))
    expect ann.open_tab("/scenes/{scene}").is_visible("The empty chair.")
  })
}
