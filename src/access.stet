// Who may see and do what. Queries and mutations get their rows from these functions, and don't
// test the user themselves.
import calls
import server/backend { User }
import ./state { Scene, State }

// ## Scenes

// Every member may read every scene.
pub fn scene(db: State, id: Str) -> Scene {
  db.scenes.get(id) else fail calls.not_found("We can't find that scene.")
}

pub fn own_scene(db: State, user: User, id: Str) -> Scene {
  found = scene(db, id)
  if found.performer_id != user.id {
    fail calls.forbidden("Only its performer can change a scene.")
  }

  found
}
