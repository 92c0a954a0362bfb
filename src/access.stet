// Who may see and do what. Queries and mutations get their rows from these functions, and don't
// test the user themselves.
import calls
import server/backend { User }
import ./roles { Role }
import ./state { Comment, Scene, State }

pub fn is_facilitator(user: User) -> Bool { user.role >= Role.facilitator.rank() }

// ## Scenes

// Every member may read every scene.
pub fn scene(db: State, id: Str) -> Scene {
  db.scenes.get(id) else fail calls.not_found("We can't find that scene.")
}

pub fn own_scene(db: State, user: User, id: Str) -> Scene {
  found = scene(db, id)
  if found.performer_id != user.id {
    fail calls.forbidden("Only its performer can change a scene.")
  }

  found
}

// Returns a scene that people can still write about.
pub fn open_scene(db: State, id: Str) -> Scene {
  found = scene(db, id)
  if found.is_closed { fail calls.invalid("The performer has closed this thread.") }
  found
}

// ## Comments

pub fn may_delete_comment(user: User, comment: Comment) -> Bool {
  comment.writer_id == user.id or is_facilitator(user)
}

pub fn check_may_delete_comment(db: State, user: User, scene_id: Str, id: Str) {
  comment = db.comments.get((scene_id, id))
    else fail calls.not_found("That comment has already been deleted.")
  if not may_delete_comment(user, comment) {
    fail calls.forbidden("Only its writer or a facilitator can delete a comment.")
  }
}
