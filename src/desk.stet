// The facilitator's desk, where every note is sorted into trays.
import calls { Seen }
import server/backend { Staff, Tx, User }
import server/private_rows { Private }
import ./access
import ./moderation { Reading, Standing }
import ./notes { ShownNote }
import ./state { Note, State }

pub table Tray | label: Str {
  unread       | "To read"
  sealed       | "Sealed"
  opened       | "Opened"
  removed      | "Removed"
}

pub data TrayPage { notes: List<ShownNote>, number: Size, page_count: Size }

const page_size = 20

fn Tray.holds(self, user: User, note: Note) -> Bool {
  if note.is_removed() { return self is :removed }
  match self {
    :unread => access.may_clear(user, note) and not note.is_read_by_facilitator
    :sealed => not note.is_opened()
    :opened => note.is_opened()
    :removed => false
  }
}

// No note falls between the trays, and someone else's stays in "To read" until it's read or
// removed.
pub proof fn trays_miss_nothing(user: User, note: Note) {
  claim Tray.sealed.holds(user, note)
    or Tray.opened.holds(user, note)
    or Tray.removed.holds(user, note)
  claim if access.is_facilitator(user)
      and user.id != note.writer_id
      and user.id != note.performer_id {
    Tray.unread.holds(user, note) or note.is_read_by_facilitator or note.removal_reason is not none
  }
}

// This is 0 for anyone but a facilitator.
export query unread_count(user: User, db: State) -> Int {
  access.overseen_notes(db, user).count(((_, note)) => Tray.unread.holds(user, note))
}

// Gives the newest notes first, except that "To read" begins with what's held, in the order
// received.
fn Tray.in_order(self, db: State, user: User) -> List<(Text, Note)> {
  spec theirs = access.overseen_notes(db, user).filter(((_, note)) => @holds(user, note))
  claim is_permutation(result, theirs)
  claim if self is not :unread { result == theirs.reversed() }

  belonging = access.overseen_notes(db, user).filter(((_, note)) => @holds(user, note))
  if self is not :unread { return belonging.reversed() }

  held = belonging.filter(((_, note)) => access.sees_as_held(db, user, note))
  rest = belonging.filter(((_, note)) => not access.sees_as_held(db, user, note))
  held + rest.reversed()
}

// A tray can empty as it's read, so a page past the end is the last.
export query list(staff: Staff, db: State, tray: Tray, page: Int) -> TrayPage {
  // Each note that belongs in the tray is on one of its pages.
  spec reader = User.of_staff(staff)
  claim succeeds and every place, (id, _) in tray.in_order(db, reader) {
    place / page_size < result.page_count
      and if place / page_size + 1 == page { notes.is_listed(db, reader, id, result.notes) }
  }

  user = User.of_staff(staff)
  listed = tray.in_order(db, user)
  page_count = max(1, listed.size.ceil_div(page_size))
  number = page.clamp(1, page_count)
  on_page = listed[(number - 1) * page_size..min(number * page_size, listed.size)]
  TrayPage {
    notes: notes.readable_among(db, user, on_page.map(((id, _)) => id)),
    number,
    page_count,
  }
}

// Whether a note is marked as read, and has the very words that the facilitator had in front of
// them.
spec fn is_marked_as(db: State, reading: Reading) -> Bool {
  db.notes.row(reading.id) is some(marked)
    and marked.is_read_by_facilitator
    and marked.subject == reading.message.subject
    and db.note_words.row(reading.id) is some(saved)
    and saved == Private(saved.owner, reading.message.words)
    and db.replies.count_under(reading.id) == reading.reply_count
}

// Marks a note that isn't held, which takes one press.
export mutation mark_read(staff: Staff, edit db: State, edit tx: Tx, seen: Seen<Reading>) {
  spec id = seen.value.id
  claim if succeeds {
    is_marked_as(db, seen.value) and db.notes.differs_only_at(old db.notes, id)
  }

  // A single press may land on the wrong note, so it never releases one, or an answer.
  claim if succeeds {
    (old db).notes.row(id) is some(was)
      and was.held_answers.is_empty()
      and ((old db).read_first.row(was.performer_id) != true
        or was.opening is not none
        or was.is_read_by_facilitator
        or was.is_by_facilitator)
  }

  (note, standing) = moderation.look_up(db, staff, tx, seen.value.id)
  access.check_may_clear(tx, note)
  seen.check_unchanged(standing.reading)
  if db.has_held_words(note) {
    fail calls.invalid("That note is held, so it wasn't marked. Look at it again.")
  }

  db.notes.put(seen.value.id, Note { ..note, is_read_by_facilitator: true })
}

// Marks a note that's held, once the facilitator has confirmed what that releases.
export mutation release(staff: Staff, edit db: State, edit tx: Tx, seen: Seen<Standing>) {
  spec reading = seen.value.reading
  claim if succeeds {
    is_marked_as(db, reading) and db.notes.differs_only_at(old db.notes, reading.id)
  }

  // Nor has it been removed since they were asked.
  claim if succeeds and seen.value.status is not :removed(_) {
    db.notes.row(reading.id)?.removal_reason is none
  }

  id = seen.value.reading.id
  (note, standing) = moderation.look_up(db, staff, tx, id)
  access.check_may_clear(tx, note)
  seen.check_unchanged(
    standing,
    message: "That note has changed, so it wasn't marked. Close this, and read it again.",
  )
  db.notes.put(id, Note { ..note.with_answers_released(), is_read_by_facilitator: true })
}
