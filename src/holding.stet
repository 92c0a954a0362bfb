// The switch by which a performer has a facilitator read their notes first.
import server/backend { User }
import ./state { State }

export mutation set_read_first(user: User, edit db: State, is_on: Bool) {
  claim succeeds and db.read_first.row(user.id) == is_on

  db.read_first.put(user.id, is_on)
}
