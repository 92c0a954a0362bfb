// How each performer's week is going, for a facilitator.
import fields
import server/backend { Now, Staff, User }
import ./access
import ./account
import ./calendar { Week }
import ./line
import ./state { State }
import ./weeks

// `waiting` counts the notes that are in line behind those on offer.
pub data PerformerWeek {
  id: Text,
  name: Text,
  allowance: Int?,
  is_read_first: Bool,
  opened: Int,
  on_offer: Int,
  waiting: Int,
  set_aside: Int,
}

pub PerformerWeek is fields.Fields

fn summary(db: State, id: Str, week: Week) -> PerformerWeek {
  received = db.notes.all_with_key(it => it.performer, id).values()
  on_offer = line.on_offer(db, id, week).size
  PerformerWeek {
    id,
    name: account.name_of(db, id),
    allowance: db.allowances.get((id, week)),
    is_read_first: db.is_read_first(id),
    opened: weeks.opened_count(db, id, week),
    on_offer,
    waiting: received.count(note => note.is_waiting()) - on_offer,
    set_aside: received.count(note => note.is_set_aside and not note.is_removed()),
  }
}

// Gives a row for everyone else who has shared a scene, or has their notes read first.
export query this_week(staff: Staff, db: State, now: Now) -> List<PerformerWeek> {
  (user, week) = (User.of_staff(staff), db.week_at(now))
  performers = Set.of(db.scenes.all().values().map(scene => scene.performer_id))
  overseen = db.names.all().keys().filter(id => {
    (performers.has(id) or db.is_read_first(id)) and access.oversees(user, id)
  })

  overseen.map(id => summary(db, id, week))
}
