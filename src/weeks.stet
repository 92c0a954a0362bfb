// How many notes each performer can take this week, and when a week begins.
import calls
import server/backend { Now, Staff, User }
import ./calendar
import ./state { State }

pub type Allowance = state.Allowance

// This is none until the user has chosen.
export query my_allowance(user: User, db: State, now: Now) -> Allowance? {
  db.allowances.get((user.id, db.week_at(now)))
}

export mutation set_allowance(user: User, edit db: State, now: Now, allowance: Allowance) {
  db.allowances.put((user.id, db.week_at(now)), allowance)
}

export query time_zone(_: Staff, db: State) -> Text { db.time_zone }

export mutation set_time_zone(_: Staff, edit db: State, name: Text) {
  if not calendar.is_time_zone(name) { fail calls.invalid("We don't know that time zone.") }
  db.time_zone = name
}
