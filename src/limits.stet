// How much one person can add. A screen loads a whole thread or conversation at once, so without
// these a member could make one too large for anyone to open. They're far above ordinary use.
import calls { CallError }
import ./state { State }

pub const scenes_a_day = 20
pub const comments_on_a_scene = 200
pub const notes_on_a_scene = 100

// This counts the performer's and the writer's together, with any held answers.
pub const replies_to_a_note = 50

pub fn is_conversation_full(db: State, note_id: Str) -> Bool {
  db.replies.count_under(note_id) >= replies_to_a_note
}

pub fn reached(limit: Int, things: Str) -> CallError {
  calls.invalid("You've reached the limit of {limit} {things}.")
}
