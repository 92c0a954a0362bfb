// The switch by which a performer has a facilitator read their notes first, and the answers that it
// holds.
import server/backend { User }
import ./access
import ./state { Note, State }

// Whether a reply that the user sends to this note now is kept from its performer.
pub fn is_new_reply_held(db: State, user: User, note: Note) -> Bool {
  user.id != note.performer_id
    and not access.is_facilitator(user)
    and db.is_read_first(note.performer_id)
}

// Returns the ids of the notes to the user that have a held answer.
fn notes_with_held_answers(db: State, user: User) -> List<Text> {
  claim every id: Text {
    result.has(id)
      == (db.notes.row(id) is some(it) and it.performer_id == user.id and it.held_answers.size > 0)
  }

  received = db.notes.all_with_key(it => it.performer, user.id).keys()
  received.filter(id => db.notes.get(id) is some(note) and not note.held_answers.is_empty())
}

export mutation set_read_first(user: User, edit db: State, is_on: Bool) {
  claim succeeds and db.read_first.row(user.id) == is_on

  db.read_first.put(user.id, is_on)
  if is_on { return }

  // Releasing the answers for good means that they aren't hidden if the switch goes on again.
  spec before = db.notes
  ids = notes_with_held_answers(db, user)
  for at, id in ids {
    // This changes nothing else about any note.
    invariant every key: Text {
      db.notes.row(key) == before.row(key).map(note => {
        if ids[..at].has(key) { note.with_answers_released() } else { note }
      })
    }

    _ = db.notes.update(id, note => { note = note.with_answers_released() })
  }
}
