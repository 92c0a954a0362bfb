// What a performer is told has become of their question: "Waiting for Bo to answer", or "Bo has
// answered".
import server/backend { User }
import ./access
import ./limits
import ./state { State }

pub type Answering = waiting | answered

// Returns none if there's nothing to say, or if the user isn't this note's performer. A held answer
// looks as if it hadn't been sent, or they could tell that there is one.
pub fn shown_to(db: State, user: User, id: Str) -> Answering? {
  note = try db.notes.get(id)
  if not access.sees_answering(user, note) { return none }

  // An answer always comes straight after the question, whose welcome it has used up.
  last = db.replies.count_under(id) - 1
  is_unanswered = note.is_answer_welcome or note.held_answers.has(last)
  if is_unanswered and not limits.is_conversation_full(db, id) { return :waiting }

  ends_with_answer = not is_unanswered and db.replies.get((id, last))?.owner == note.writer_id
  if ends_with_answer or note.has_released_answer { :answered } else { none }
}
