// Removing an unkind note, and putting one back.
import calls { Seen }
import server/backend { Staff, Tx, User }
import ./access
import ./notes { Message, Status }
import ./state { Note, State, Words }

// What a facilitator had read of a note when they made up their mind.
pub data Reading { id: Text, message: Message, reply_count: Int }

// Removing a note, putting it back or releasing it also depends on whether it's been opened, or why
// it was removed. Marking one that isn't held doesn't.
pub data Standing { reading: Reading, status: Status }

// Returns a note, and what the facilitator would see of it now.
pub fn look_up(db: State, staff: Staff, tx: Tx, id: Str) -> (Note, Standing) {
  note = access.overseen_note(db, staff, tx, id)
  words = access.note_words(db, User.of_staff(staff), id)
    else panic("a facilitator can read what they oversee")
  message = Message { subject: note.subject, words }
  reading = Reading { id, message, reply_count: db.replies.count_under(id) }
  (note, Standing { reading, status: notes.status_of(note) })
}

export mutation remove(
  staff: Staff,
  edit db: State,
  edit tx: Tx,
  seen: Seen<Standing>,
  reason: Words,
) {
  claim if succeeds {
    db.notes.row(seen.value.reading.id)?.removal_reason == reason
  }

  id = seen.value.reading.id
  (note, standing) = look_up(db, staff, tx, id)
  if note.is_removed() { fail calls.invalid("That note has already been removed.") }
  seen.check_unchanged(standing)
  db.notes.put(id, Note { ..note, removal_reason: reason })
}

export mutation restore(staff: Staff, edit db: State, edit tx: Tx, seen: Seen<Standing>) {
  id = seen.value.reading.id
  (note, standing) = look_up(db, staff, tx, id)
  access.check_may_clear(tx, note)
  seen.check_unchanged(standing)
  db.notes.put(id, Note { ..note, removal_reason: none })
}
