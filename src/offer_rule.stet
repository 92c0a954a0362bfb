// The brief's rule about offers, in one piece: they "appear one per writer in the order received,
// and never more of them than the performer's remaining allowance for the week". When there
// are more writers than that, the earliest turns fill the room. A held note takes no room.
//
// Only proofs use this. It reads the saved rows themselves, and shares no index or helper with the
// code that it judges. Ids sort in the order of events.
import ./calendar { Week }
import ./state { Note, State }

// Whether these notes, with their ids, are just the ones to offer. Only one list fits.
pub spec fn holds(db: State, performer_id: Str, week: Week, offers: [(Text, Note)]) -> Bool {
  room = allowance_left(db, performer_id, week)
  are_oldest = every (id, note) in offers {
    db.notes.row(id) == note and can_appear(db, performer_id, id)
  }

  are_in_order = every i in 1..offers.size { offers[i - 1].0 < offers[i].0 }

  // A note that can appear is only left out if earlier turns have filled the room.
  skip_nobody = every id: Text {
    if can_appear(db, performer_id, id) and every offer in offers { offer.0 != id } {
      offers.size == room and every ahead in offers { turn(db, ahead.0) <= turn(db, id) }
    }
  }

  offers.size <= room and are_oldest and are_in_order and skip_nobody
}

// It's the later of two events: the note's being received, and its performer's last opening of one
// from its writer. No two writers' turns date from the same event.
pub spec fn turn(db: State, id: Str) -> Text {
  note = db.notes.row(id) else return id
  opening = db.last_openings.row((note.performer_id, note.writer_id)) else return id
  if id < opening { opening } else { id }
}

pub spec fn opened_count(db: State, performer_id: Str, week: Week) -> Int {
  db.notes.contents()
    .filter((_, note) => note.performer_id == performer_id and note.opening?.week == week)
    .size()
}

pub spec fn allowance_left(db: State, performer_id: Str, week: Week) -> Int {
  max(0, (db.allowances.row((performer_id, week)) else 0) - opened_count(db, performer_id, week))
}

pub spec fn waits_for(note: Note, performer_id: Str) -> Bool {
  note.performer_id == performer_id
    and note.opening is none
    and note.removal_reason is none
    and not note.is_set_aside
}

// A writer whose oldest waiting note is held has no offer, even if a later one has been read.
pub spec fn can_appear(db: State, performer_id: Str, id: Str) -> Bool {
  note = db.notes.row(id) else return false
  is_writers_oldest(db, performer_id, id)
    and (db.read_first.row(performer_id) != true
      or note.is_read_by_facilitator
      or note.is_by_facilitator)
}

pub spec fn is_writers_oldest(db: State, performer_id: Str, id: Str) -> Bool {
  note = db.notes.row(id) else return false
  waits_for(note, performer_id) and every earlier_id: Text {
    if earlier_id < id
        and db.notes.row(earlier_id) is some(earlier)
        and waits_for(earlier, performer_id) {
      earlier.writer_id != note.writer_id
    }
  }
}
