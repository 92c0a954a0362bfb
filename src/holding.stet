// The switch by which a performer has a facilitator read their notes first.
import server/backend { User }
import ./access
import ./state { State }

export mutation set_read_first(user: User, edit db: State, is_on: Bool) {
  claim succeeds and db.read_first.row(user.id) == is_on

  db.read_first.put(user.id, is_on)
  if is_on { return }

  // Releasing the answers for good means that they aren't hidden if the switch goes on again.
  spec before = db.notes
  ids = access.notes_with_held_answers(db, user)
  for at, id in ids {
    // This changes nothing else about any note.
    invariant every key: Text {
      db.notes.row(key) == before.row(key).map(note => {
        if ids[..at].has(key) { note.with_answers_released() } else { note }
      })
    }

    _ = db.notes.update(id, note => { note = note.with_answers_released() })
  }
}
