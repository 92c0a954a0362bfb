// The facilitator's desk, where every note is sorted into trays.
import server/backend { Staff, User }
import ./access
import ./notes { ShownNote }
import ./state { Note, State }

pub table Tray | label: Str {
  unread       | "To read"
  sealed       | "Sealed"
  opened       | "Opened"
  removed      | "Removed"
}

pub data TrayPage { notes: List<ShownNote>, number: Size, page_count: Size }

const page_size = 20

fn Tray.holds(self, user: User, note: Note) -> Bool {
  if note.is_removed() { return self is :removed }
  match self {
    :unread => access.needs_reading(user, note)
    :sealed => not note.is_opened()
    :opened => note.is_opened()
    :removed => false
  }
}

// No note falls between the trays, and someone else's stays in "To read" until it's read or
// removed.
pub proof fn trays_miss_nothing(user: User, note: Note) {
  claim Tray.sealed.holds(user, note)
    or Tray.opened.holds(user, note)
    or Tray.removed.holds(user, note)
  claim if access.is_facilitator(user)
      and user.id != note.writer_id
      and user.id != note.performer_id {
    Tray.unread.holds(user, note) or note.is_read_by_facilitator or note.removal_reason is not none
  }
}

// This is 0 for anyone but a facilitator.
export query unread_count(user: User, db: State) -> Int {
  access.overseen_notes(db, user).count(((_, note)) => Tray.unread.holds(user, note))
}

// Gives the newest notes first, except that "To read" begins with what's held, in the order
// received.
fn Tray.in_order(self, db: State, user: User) -> List<(Text, Note)> {
  spec theirs = access.overseen_notes(db, user).filter(((_, note)) => @holds(user, note))
  claim is_permutation(result, theirs)
  claim if self is not :unread { result == theirs.reversed() }

  belonging = access.overseen_notes(db, user).filter(((_, note)) => @holds(user, note))
  if self is not :unread { return belonging.reversed() }

  held = belonging.filter(((_, note)) => access.sees_as_held(db, user, note))
  rest = belonging.filter(((_, note)) => not access.sees_as_held(db, user, note))
  held + rest.reversed()
}

// A tray can empty as it's read, so a page past the end is the last.
export query list(staff: Staff, db: State, tray: Tray, page: Int) -> TrayPage {
  // Each note that belongs in the tray is on one of its pages.
  spec reader = User.of_staff(staff)
  claim succeeds and every place, (id, _) in tray.in_order(db, reader) {
    place / page_size < result.page_count
      and if place / page_size + 1 == page { notes.is_listed(db, reader, id, result.notes) }
  }

  user = User.of_staff(staff)
  listed = tray.in_order(db, user)
  page_count = max(1, listed.size.ceil_div(page_size))
  number = page.clamp(1, page_count)
  on_page = listed[(number - 1) * page_size..min(number * page_size, listed.size)]
  TrayPage {
    notes: notes.readable_among(db, user, on_page.map(((id, _)) => id)),
    number,
    page_count,
  }
}
