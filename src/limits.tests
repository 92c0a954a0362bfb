// Each limit lets someone go right up to it, and holds up nobody else. The limit on replies is in
// reply_limit.tests.
import server/scenarios { wait }
import ./cast { Cast, gather, give_note, take_back_note }
import ./comments
import ./main { play }
import ./scenes { share_scene }

with scenarios

test "a performer shares up to 20 scenes in a day" {
  play(() => {
    Cast { bo, cy, .. } = gather()
    for _ in 0..20 { _ = share_scene(bo, "Night Bus") }
    expect share_scene(bo, "Night Bus") fails e and e.message.contains("limit of 20 scenes")
    _ = share_scene(cy, "Night Bus")
    wait(24h)
    _ = share_scene(bo, "Night Bus")
  })
}

test "each person posts up to 200 comments on a scene" {
  set_time_limit(2m)
  play(() => {
    Cast { ann, bo, cy, scene, .. } = gather()
    posting = Server.comments.add(scene, "The empty chair.")
    for _ in 0..200 { bo.send(posting) }
    expect bo.send(posting) fails e and e.message.contains("limit of 200 comments")
    cy.send(posting)
    bo.send(Server.comments.add(share_scene(ann, "Night Bus"), "The last stop."))
  })
}

test "each writer has up to 100 notes on a scene" {
  set_time_limit(2m)
  play(() => {
    Cast { ann, bo, cy, scene, .. } = gather()
    ids = List.filled_by(100, _ => give_note(bo, scene, :pacing))
    expect give_note(bo, scene, :pacing) fails e and e.message.contains("limit of 100 notes")
    _ = give_note(cy, scene, :pacing)
    _ = give_note(bo, share_scene(ann, "Night Bus"), :pacing)
    take_back_note(bo, ids[0])
    _ = give_note(bo, scene, :pacing)
  })
}
