// What a facilitator decides about a note: marking it as read, removing it, and putting it back.
import calls { Seen }
import server/backend { Staff, Tx, User }
import server/private_rows { Private }
import ./access
import ./notes { Message, Status }
import ./state { Note, State, Words }

// What a facilitator had read of a note when they made up their mind.
pub data Reading { id: Text, message: Message, reply_count: Int }

// Removing a note, putting it back or confirming a mark also depends on whether it's been opened,
// or why it was removed. A one-press mark doesn't.
pub data Standing { reading: Reading, status: Status }

// Returns a note, and what the facilitator would see of it now.
pub fn look_up(db: State, staff: Staff, tx: Tx, id: Str) -> (Note, Standing) {
  note = access.overseen_note(db, staff, tx, id)
  words = access.note_words(db, User.of_staff(staff), id)
    else panic("a facilitator can read what they oversee")
  message = Message { subject: note.subject, words }
  reading = Reading { id, message, reply_count: db.replies.count_under(id) }
  (note, Standing { reading, status: notes.status_of(note) })
}

// ## Marking as read

// Whether a note is marked as read, and has the very words that the facilitator had in front of
// them.
spec fn is_marked_as(db: State, reading: Reading) -> Bool {
  db.notes.row(reading.id) is some(marked)
    and marked.is_read_by_facilitator
    and marked.subject == reading.message.subject
    and db.note_words.row(reading.id) is some(saved)
    and saved == Private(saved.owner, reading.message.words)
    and db.replies.count_under(reading.id) == reading.reply_count
}

// Marks a note that isn't held, which takes one press.
export mutation mark_read(staff: Staff, edit db: State, edit tx: Tx, seen: Seen<Reading>) {
  spec id = seen.value.id
  claim if succeeds {
    is_marked_as(db, seen.value) and db.notes.differs_only_at(old db.notes, id)
  }

  // A single press may land on the wrong note, so it never releases one, or an answer.
  claim if succeeds {
    (old db).notes.row(id) is some(was)
      and was.held_answers.is_empty()
      and ((old db).read_first.row(was.performer_id) != true
        or was.opening is not none
        or was.is_read_by_facilitator
        or was.is_by_facilitator)
  }

  (note, standing) = look_up(db, staff, tx, seen.value.id)
  access.check_may_clear(tx, note)
  seen.check_unchanged(standing.reading)
  if db.has_held_words(note) {
    fail calls.invalid("That note is held, so it wasn't marked. Look at it again.")
  }

  db.notes.put(seen.value.id, Note { ..note, is_read_by_facilitator: true })
}

// Marks a note once the facilitator has confirmed, and releases whatever of it is held. It takes
// one that isn't held too, since the switch may go off while they're being asked.
export mutation release(staff: Staff, edit db: State, edit tx: Tx, seen: Seen<Standing>) {
  spec reading = seen.value.reading
  claim if succeeds {
    is_marked_as(db, reading) and db.notes.differs_only_at(old db.notes, reading.id)
  }

  // Nor has it been removed since they were asked.
  claim if succeeds and seen.value.status is not :removed(_) {
    db.notes.row(reading.id)?.removal_reason is none
  }

  id = seen.value.reading.id
  (note, standing) = look_up(db, staff, tx, id)
  access.check_may_clear(tx, note)
  seen.check_unchanged(
    standing,
    message: "That note has changed, so it wasn't marked. Close this, and read it again.",
  )
  db.notes.put(id, Note { ..note.with_answers_released(), is_read_by_facilitator: true })
}

// ## Removing

export mutation remove(
  staff: Staff,
  edit db: State,
  edit tx: Tx,
  seen: Seen<Standing>,
  reason: Words,
) {
  claim if succeeds {
    db.notes.row(seen.value.reading.id)?.removal_reason == reason
  }

  id = seen.value.reading.id
  (note, standing) = look_up(db, staff, tx, id)
  if note.is_removed() { fail calls.invalid("That note has already been removed.") }
  seen.check_unchanged(standing)
  db.notes.put(id, Note { ..note, removal_reason: reason })
}

export mutation restore(staff: Staff, edit db: State, edit tx: Tx, seen: Seen<Standing>) {
  id = seen.value.reading.id
  (note, standing) = look_up(db, staff, tx, id)
  access.check_may_clear(tx, note)
  seen.check_unchanged(standing)
  db.notes.put(id, Note { ..note, removal_reason: none })
}
