// Removing an unkind note, and putting one back.
import calls { Seen }
import server/backend { Staff, Tx, User }
import ./access
import ./notes { Message }
import ./state { Note, State, Words }

// What a facilitator had read of a note when they made up their mind.
pub data Reading { id: Text, message: Message, reply_count: Int }

// Returns the note, unless it has words in it that the facilitator hasn't seen.
pub fn note_as_seen(db: State, staff: Staff, tx: Tx, seen: Seen<Reading>) -> Note {
  id = seen.value.id
  note = access.overseen_note(db, staff, tx, id)
  words = access.note_words(db, User.of_staff(staff), id)
    else panic("a facilitator can read what they oversee")
  message = Message { subject: note.subject, words }
  seen.check_unchanged(Reading { id, message, reply_count: db.replies.count_under(id) })
  note
}

export mutation remove(
  staff: Staff,
  edit db: State,
  edit tx: Tx,
  seen: Seen<Reading>,
  reason: Words,
) {
  claim if succeeds { db.notes.row(seen.value.id)?.removal_reason == reason }

  note = note_as_seen(db, staff, tx, seen)
  if note.is_removed() { fail calls.invalid("That note has already been removed.") }
  db.notes.put(seen.value.id, Note { ..note, removal_reason: reason })
}

export mutation restore(staff: Staff, edit db: State, edit tx: Tx, id: Text) {
  note = access.overseen_note(db, staff, tx, id)
  db.notes.put(id, Note { ..note, removal_reason: none })
}
