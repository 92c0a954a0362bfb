// Taking down an unkind scene, and putting one back.
import calls { Seen }
import server/backend { Staff, Tx }
import ./access
import ./scenes { SceneDetails }
import ./state { Scene, State, Words }

// What a facilitator saw of a scene when they made up their mind.
pub data SceneStanding { id: Text, details: SceneDetails, takedown_reason: Text? }

fn standing_of(id: Str, scene: Scene) -> SceneStanding {
  SceneStanding { id, details: scene.details, takedown_reason: scene.takedown_reason }
}

export mutation take_down(
  staff: Staff,
  edit db: State,
  edit tx: Tx,
  seen: Seen<SceneStanding>,
  reason: Words,
) {
  claim if succeeds { db.scenes.row(seen.value.id)?.takedown_reason == reason }

  id = seen.value.id
  scene = access.overseen_scene(db, staff, tx, id)
  if scene.is_down() {
    fail calls.invalid("That scene has already been taken down.")
  }

  seen.check_unchanged(standing_of(id, scene))
  db.scenes.put(id, Scene { ..scene, takedown_reason: reason })
}

export mutation put_back(staff: Staff, edit db: State, edit tx: Tx, seen: Seen<SceneStanding>) {
  id = seen.value.id
  scene = access.overseen_scene(db, staff, tx, id)
  seen.check_unchanged(standing_of(id, scene))
  db.scenes.put(id, Scene { ..scene, takedown_reason: none })
}
