// The switch by which a performer has a facilitator read their notes first.
import server/backend { User }
import ./access
import ./state { State }

export mutation set_read_first(user: User, edit db: State, is_on: Bool) {
  claim succeeds and db.read_first.row(user.id) == is_on

  db.read_first.put(user.id, is_on)
  if is_on { return }

  // Releasing the answers for good means that they aren't hidden if the switch goes on again.
  for id in access.notes_with_held_answers(db, user) {
    _ = db.notes.update(id, note => { note.held_answers = [] })
  }
}
