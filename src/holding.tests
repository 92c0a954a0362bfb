import calls { Seen }
import server/scenarios { TestClient, kill, start, wait }
import ./account { joined }
import ./cast {
  Cast, allow, as_it_stands, as_offered, as_read, gather, give_note, mark, open_first, reword,
  set_switch, subjects_offered, words_seen_by,
}
import ./desk
import ./main { play }
import ./moderation
import ./offers
import ./people { id_of }
import ./scenes { share_scene }

with scenarios

fn is_on(performer: TestClient) -> Bool { performer.send(Server.offers.my_week()).is_read_first }

test "the switch starts off, is each person's own, and stays as they leave it" {
  play(() => {
    Cast { ann, bo, .. } = gather()
    expect not is_on(ann)
    set_switch(ann, true)
    set_switch(bo, false)
    kill()
    start([])
    wait(168h)
    expect is_on(ann) and not is_on(bo)
    set_switch(ann, false)
    expect not is_on(ann)
  })
}

// ## Held notes

// Ann's switch is on.
fn gather_with_switch() -> Cast {
  everyone = gather()
  set_switch(everyone.ann, true)
  everyone
}

test "a note is held until those very words are marked as read" {
  play(() => {
    Cast { ann, bo, fay, scene, .. } = gather_with_switch()
    allow(ann, 2)
    untouched = ann.send(Server.offers.my_week())
    expect untouched.offers == [] and untouched.left == 2
    id = give_note(bo, scene, :pacing, "Slow down.")
    expect ann.send(Server.offers.my_week()) == untouched

    old_words = as_read(fay, id)
    fay.send(Server.desk.mark_read(old_words))
    expect subjects_offered(ann) == [:pacing]
    shown = Seen.of(ann.send(Server.offers.my_week()).offers[0])
    reword(bo, id, "Take a breath.")
    expect ann.send(Server.offers.open(shown)) fails e and e.kind is :not_found
    expect ann.send(Server.offers.set_aside(shown)) fails e and e.kind is :not_found
    expect fay.send(Server.desk.mark_read(old_words)) fails e and e.code == "changed_elsewhere"
    expect ann.send(Server.offers.my_week()) == untouched

    mark(fay, id)
    open_first(ann)
    expect words_seen_by(ann, scene) == ["Take a breath."]
  })
}

test "a held note takes no room, holds up its writer's later ones, and keeps its turn" {
  play(() => {
    Cast { ann, bo, cy, fay, scene } = gather_with_switch()
    pacing = give_note(bo, scene, :pacing)
    others = [
      give_note(bo, scene, :voice),
      give_note(cy, scene, :feeling),
      give_note(joined("Di"), scene, :staging),
    ]

    allow(ann, 2)
    for id in others { mark(fay, id) }
    expect subjects_offered(ann) == [:feeling, :staging]
    mark(fay, pacing)
    expect subjects_offered(ann) == [:pacing, :feeling]
    open_first(ann)
    expect subjects_offered(ann) == [:feeling]
    allow(ann, 3)
    expect subjects_offered(ann) == [:feeling, :staging]
    allow(ann, 4)
    expect subjects_offered(ann) == [:voice, :feeling, :staging]
  })
}

test "the switch holds the unread notes that were already waiting, until it's turned off" {
  play(() => {
    Cast { ann, bo, cy, fay, scene } = gather()
    allow(ann, 3)
    _ = give_note(bo, scene, :pacing, "Slow down.")
    mark(fay, give_note(cy, scene, :voice))
    _ = give_note(joined("Di"), scene, :staging)
    open_first(ann)
    set_switch(ann, true)
    expect subjects_offered(ann) == [:voice] and words_seen_by(ann, scene) == ["Slow down."]

    kill()
    start([])
    wait(168h)
    allow(ann, 2)
    expect subjects_offered(ann) == [:voice]
    set_switch(ann, false)
    expect subjects_offered(ann) == [:voice, :staging]
  })
}

test "a note on any scene is still held when it's put back, or brought back" {
  play(() => {
    Cast { ann, bo, cy, fay, scene } = gather()
    allow(ann, 2)
    ann.send(Server.offers.set_aside(as_offered(scene, give_note(bo, scene, :pacing))))
    set_switch(ann, true)
    voice = give_note(cy, share_scene(ann, "Night Bus"), :voice)
    fay.send(Server.moderation.remove(as_it_stands(fay, voice), "Unkind."))
    fay.send(Server.moderation.restore(as_it_stands(fay, voice)))
    ann.send(Server.offers.bring_back())
    expect subjects_offered(ann) == []
    set_switch(ann, false)
    expect subjects_offered(ann) == [:pacing, :voice]
  })
}

test "a note goes by its writer's role when they last wrote or edited it" {
  play(() => {
    Cast { ann, bo, fay, scene, .. } = gather_with_switch()
    allow(ann, 1)
    id = give_note(bo, scene, :pacing)
    fay.send(Server.people.set_role(id_of(fay, "Bo"), :facilitator))
    expect subjects_offered(ann) == []
    reword(bo, id, "Take a breath.")
    expect subjects_offered(ann) == [:pacing]
    fay.send(Server.people.set_role(id_of(fay, "Bo"), :member))
    expect subjects_offered(ann) == [:pacing]
    reword(bo, id, "Give up.")
    expect subjects_offered(ann) == []
  })
}
