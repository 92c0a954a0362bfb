// How many notes each performer can take this week, and when a week begins.
import calls
import server/backend { Now, Staff, User }
import ./calendar { Week }
import ./offer_rule
import ./state { State }

pub type Allowance = state.Allowance

pub fn opened_count(db: State, performer_id: Str, week: Week) -> Int {
  // The store stops counting at 2^50.
  claim result == min(offer_rule.opened_count(db, performer_id, week), 1 << 50)

  db.notes.count_by(it => it.opened_by, (performer_id, week))
}

// A performer may lower their allowance to less than they've already opened.
pub fn allowance_left(db: State, performer_id: Str, week: Week) -> Size {
  allowance = db.allowances.get((performer_id, week)) else 0
  max(0, allowance - opened_count(db, performer_id, week))
}

export mutation set_allowance(user: User, edit db: State, now: Now, allowance: Allowance) {
  db.allowances.put((user.id, db.week_at(now)), allowance)
}

export query time_zone(_: Staff, db: State) -> Text { db.time_zone }

export mutation set_time_zone(_: Staff, edit db: State, now: Now, name: Text) {
  // Everyone still has the number that they chose for this week.
  claim every performer_id: Text {
    db.allowances.row((performer_id, db.week_at(now)))
      == (old db).allowances.row((performer_id, (old db).week_at(now)))
  }

  if not calendar.is_time_zone(name) { fail calls.invalid("We don't know that time zone.") }
  if calendar.week_of(now, name) != db.week_at(now) and db.allowances.size() > 0 {
    fail calls.invalid("That would move everyone to a different week. Try again tomorrow.")
  }

  db.time_zone = name
}
