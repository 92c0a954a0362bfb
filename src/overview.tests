import test_tabs { css }
import server/scenarios { wait }
import ./cast {
  Cast, allow, as_offered, gather, give_note, mark, open_first, remove_note, set_switch,
}
import ./main { play }
import ./offers
import ./scenes { share_scene }

test "only a facilitator sees how the others' weeks are going" with scenarios, test_tabs {
  play(() => {
    Cast { ann, bo, cy, fay, scene } = gather()
    _ = (share_scene(bo, "Night Bus"), share_scene(fay, "Warm-up"))
    ids = List.filled_by(10, _ => give_note(bo, scene, :pacing))
    _ = give_note(cy, scene, :voice)
    allow(ann, 6)
    open_first(ann)
    for id in ids[1..5] { ann.send(Server.offers.set_aside(as_offered(scene, id))) }
    remove_note(fay, ids[1])

    cells = fay.open_tab("/week").texts(css("tbody td"))
    expect cells.join(" ") == "Ann 6 Off 1 2 4 3 Bo Hasn't said Off 0 0 0 0"
    expect ann.send(Server.overview.this_week()) fails e and e.kind is :forbidden
  })
}

test "Week shows who has their notes read first, even before they've shared a scene"
    with scenarios, test_tabs {
  play(() => {
    Cast { ann, bo, cy, fay, .. } = gather()
    _ = share_scene(bo, "Night Bus")
    for performer in [ann, cy, fay] { set_switch(performer, true) }
    expect fay.open_tab("/week").texts(css("tbody td")).join(" ")
      == "Ann Hasn't said On 0 0 0 0 Bo Hasn't said Off 0 0 0 0 Cy Hasn't said On 0 0 0 0"

    for performer in [ann, cy] { set_switch(performer, false) }
    expect fay.open_tab("/week").texts(css("tbody td")).join(" ")
      == "Ann Hasn't said Off 0 0 0 0 Bo Hasn't said Off 0 0 0 0"
  })
}

test "a held note is waiting behind until it's marked, which Week shows with no reload"
    with scenarios, test_tabs {
  play(() => {
    Cast { bo, cy, fay, scene, .. } = gather(allowance: 3, is_switch_on: true)
    (pacing, _) = (give_note(bo, scene, :pacing), give_note(cy, scene, :voice))
    tab = fay.open_tab("/week")
    expect tab.texts(css("tbody td")).join(" ") == "Ann 3 On 0 0 2 0"
    mark(fay, pacing)
    wait(5s)
    expect tab.texts(css("tbody td")).join(" ") == "Ann 3 On 0 1 1 0"
  })
}
