// No list of notes leaves out one that belongs in it. These read the lists off the page, so they
// cover the screens as well as the queries.
import calls { Seen }
import test_tabs { css }
import server/scenarios { TestClient, wait }
import ./account { joined }
import ./cast {
  Cast, allow, as_offered, as_read, gather, give_note, open_first, remove_note, subjects_at,
  take_down_scene,
}
import ./desk
import ./main { play }
import ./moderation
import ./offers
import ./people { id_of, invited }
import ./replies
import ./roles { Role }
import ./scenes

with scenarios, test_tabs

test "setting a note aside or closing its scene takes it off nobody's list" {
  play(() => {
    Cast { ann, bo, cy, fay, scene } = gather()
    di = joined("Di")
    _ = give_note(bo, scene, :pacing)
    voice = give_note(cy, scene, :voice)
    _ = give_note(di, scene, :staging)
    allow(ann, 3)
    open_first(ann)
    ann.send(Server.offers.set_aside(as_offered(scene, voice, subject: :voice)))
    ann.send(Server.scenes.set_closed(scene, true))

    expect subjects_at(fay, "/desk") == ["Staging", "Voice", "Pacing"]
    expect fay.open_tab("/").texts(css("nav .badge")) == ["3"]
    expect subjects_at(fay, "/desk?tray=sealed") == ["Staging", "Voice"]
    expect subjects_at(fay, "/desk?tray=opened") == ["Pacing"]
    expect subjects_at(ann, "/for-me") == ["Pacing"]
    expect subjects_at(bo, "/from-me") == ["Pacing"]
    expect subjects_at(cy, "/from-me") == ["Voice"]
    expect subjects_at(di, "/from-me") == ["Staging"]
  })
}

type Fate = opened | set_aside | waiting
data Sample { fate: Fate, is_fays: Bool, is_read: Bool, is_removed: Bool }

// Those that wait come last, and so hold up no others.
fn every_sample() -> List<Sample> {
  Fate.all.flat_map(fate => List.filled_by(8, n => Sample {
    fate,
    is_fays: n % 2 == 1,
    is_read: n / 2 % 2 == 1,
    is_removed: n >= 4,
  }))
}

// Has Bo or Fay write a note that describes itself, and takes it to that state.
fn add_sample(people: Cast, gus: TestClient, sample: Sample) {
  Cast { ann, bo, fay, scene, .. } = people
  id = give_note(if sample.is_fays { fay } else { bo }, scene, :pacing, sample.words())
  match sample.fate {
    :opened => {
      open_first(ann)
      if not sample.is_fays { ann.send(Server.replies.send(id, "Which part?", true)) }
    }
    :set_aside => ann.send(Server.offers.set_aside(as_offered(scene, id)))
    :waiting => {}
  }

  if sample.is_read { gus.send(Server.moderation.mark_read(as_read(gus, id))) }
  if sample.is_removed { remove_note(gus, id) }
}

fn Sample.words(self) -> Text {
  "{@fate.name}, Fay's: {@is_fays}, read: {@is_read}, removed: {@is_removed}"
}

fn expect_listed(reader: TestClient, address: Str, belongs: fn(Sample) -> Bool) {
  expected = every_sample().filter(belongs).map(sample => sample.words())
  tab = reader.open_tab(address)
  expect tab.texts(css(".letter")).sorted() == expected.sorted()
  tab.close()
}

type Afterwards = nothing_more | scene_closes | scene_comes_down | week_passes | bo_leaves

test "every list has just its notes, whatever has become of them and their scene" {
  set_time_limit(5m)
  anns_role = each(Role.member, :facilitator)
  afterwards = Afterwards.all[each(0..Afterwards.all.size)]
  play(() => {
    people = gather(anns_role)
    Cast { ann, bo, cy, fay, scene } = people
    (gus, _) = invited("Gus", :facilitator)
    allow(ann, 9)
    for sample in every_sample() { add_sample(people, gus, sample) }
    match afterwards {
      :nothing_more => {}
      :scene_closes => ann.send(Server.scenes.set_closed(scene, true))
      :scene_comes_down => take_down_scene(fay, scene)
      :week_passes => wait(168h)
      :bo_leaves => fay.send(Server.people.set_disabled(id_of(fay, "Bo"), true))
    }

    for (staff, is_fay) in [(copy fay, true), (copy gus, false)] {
      expect_listed(
        staff,
        "/desk",
        it => not (it.is_read or it.is_removed or (is_fay and it.is_fays)),
      )
      expect staff.send(Server.desk.unread_count()) == if is_fay { 3 } else { 6 }
      expect_listed(staff, "/desk?tray=sealed", it => it.fate is not :opened and not it.is_removed)
      expect_listed(staff, "/desk?tray=opened", it => it.fate is :opened and not it.is_removed)
      expect_listed(staff, "/desk?tray=removed", it => it.is_removed)
      expect_listed(staff, "/scenes/{scene}", _ => true)
    }

    for address in ["/for-me", "/scenes/{scene}"] {
      expect_listed(ann, address, it => it.fate is :opened and not it.is_removed)
    }

    expect_listed(fay, "/from-me", it => it.is_fays)
    expect_listed(cy, "/scenes/{scene}", _ => false)
    if afterwards is not :bo_leaves {
      expect_listed(bo, "/from-me", it => not it.is_fays)
      expect_listed(
        bo,
        "/scenes/{scene}",
        it => not it.is_fays and afterwards is not :scene_comes_down,
      )
    }
  })
}
