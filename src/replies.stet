// The conversation about an opened note, which goes on only as long as the performer wants.
import server/backend { Now, User }
import server/private_rows { Private }
import ./access
import ./holding
import ./state { Note, Reply, State, Words }

// Only the performer's `welcomes_answer` counts. It lets the writer send one reply.
export mutation send(
  user: User,
  edit db: State,
  now: Now,
  note_id: Text,
  words: Words,
  welcomes_answer: Bool = false,
) {
  claim succeeds == access.could_reply(old db, user, note_id)

  // So the count beside From me is of just the answers that this would take.
  claim if (old db).notes.row(note_id)?.performer_id != user.id {
    succeeds == access.could_answer(old db, user, note_id)
  }

  // A performer who doesn't ask for an answer has the last word.
  claim if succeeds and not welcomes_answer { db.notes.row(note_id)?.is_answer_welcome == false }

  note = access.note_to_reply_to(db, user, note_id)
  number = db.replies.count_under(note_id)
  db.replies.insert((note_id, number), Private(user.id, Reply { words, sent_at: now }))
  is_answer_welcome = welcomes_answer and user.id == note.performer_id
  var held_answers = copy note.held_answers
  if holding.is_new_reply_held(db, user, note) { held_answers.push(number) }
  db.notes.put(note_id, Note {
    ..note,
    is_answer_welcome,
    is_read_by_facilitator: false,
    held_answers,
    has_released_answer: note.has_released_answer and user.id != note.performer_id,
  })
}
