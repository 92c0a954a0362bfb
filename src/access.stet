// Who may see and do what. Queries and mutations get their rows from these functions, and don't
// test the user themselves.
import calls
import server/backend { Staff, Tx, User }
import server/members { Member }
import server/private_rows { Private }
import ./calendar { Week }
import ./limits
import ./line
import ./roles { Role }
import ./state { Comment, Note, Reply, Scene, State, Words }
import ./weeks

pub fn is_facilitator(user: User) -> Bool { user.role >= Role.facilitator.rank() }

// ## Scenes

// A scene is for every member, unless it's down. Then it's for its performer and the facilitators.
pub spec fn scene_is_for(db: State, user: User, id: Str) -> Bool {
  found = db.scenes.row(id) else return false
  found.takedown_reason is none
    or user.id == found.performer_id
    or user.role >= Role.facilitator.rank()
}

pub fn may_see_scene(user: User, scene: Scene) -> Bool {
  not scene.is_down() or scene.performer_id == user.id or is_facilitator(user)
}

// Someone who may not see a scene isn't told that it exists.
pub fn scene(db: State, user: User, id: Str) -> Scene {
  if db.scenes.get(id) is some(found) and may_see_scene(user, found) { return found }
  fail calls.not_found("We can't find that scene.")
}

// Returns none if the user may not see the scene that this note is about.
pub fn scene_title(db: State, user: User, note: Note) -> Text? {
  found = db.scenes.get(note.scene_id) else panic("a scene is never deleted")
  if may_see_scene(user, found) { found.details.title } else { none }
}

pub fn own_scene(db: State, user: User, id: Str) -> Scene {
  found = scene(db, user, id)
  if found.performer_id != user.id {
    fail calls.forbidden("Only its performer can change a scene.")
  }

  if found.is_down() {
    fail calls.forbidden("This scene has been taken down, so it can't be changed.")
  }

  found
}

// Refuses a scene that's closed or down.
pub fn scene_to_write_about(db: State, user: User, id: Str) -> Scene {
  found = scene(db, user, id)
  if found.is_down() { fail calls.invalid("This scene has been taken down.") }
  if found.is_closed { fail calls.invalid("The performer has closed this thread.") }
  found
}

// ## Comments

pub fn may_delete_comment(user: User, comment: Comment) -> Bool {
  comment.writer_id == user.id or is_facilitator(user)
}

pub fn check_may_delete_comment(db: State, user: User, scene_id: Str, id: Str) {
  _ = scene(db, user, scene_id)
  comment = db.comments.get((scene_id, id))
    else fail calls.not_found("That comment has already been deleted.")
  if not may_delete_comment(user, comment) {
    fail calls.forbidden("Only its writer or a facilitator can delete a comment.")
  }
}

// ## Reading notes

// On their own scenes, a facilitator is a performer like any other.
pub fn oversees(user: User, performer_id: Str) -> Bool {
  is_facilitator(user) and user.id != performer_id
}

// Someone who has been switched off can't sign in, and nor can one who hasn't yet accepted.
pub fn can_check_notes(member: Member, performer_id: Str) -> Bool {
  member.role >= Role.facilitator.rank()
    and member.id != performer_id
    and not (member.disabled or member.invited)
}

fn may_read(user: User, note: Note) -> Bool {
  note.writer_id == user.id
    or oversees(user, note.performer_id)
    or (note.performer_id == user.id and note.is_opened() and not note.is_removed())
}

// Someone who may not read a note isn't told that it exists.
pub fn readable_note(db: State, user: User, id: Str) -> Note {
  if db.notes.get(id) is some(note) and may_read(user, note) { return note }
  fail calls.not_found("That note is no longer here.")
}

// Besides the writer, it's the performer once they've opened it, or else a facilitator. This calls
// none of the functions above, so that a slip in one of those can't change the rule too.
pub spec fn words_are_for(db: State, user: User, id: Str) -> Bool {
  note = db.notes.row(id) else return false
  if user.id == note.writer_id { return true }
  if user.id == note.performer_id {
    note.opening is not none and note.removal_reason is none
  } else {
    user.role >= Role.facilitator.rank()
  }
}

// Returns what a note says, or none if the user may not read it.
pub fn note_words(db: State, user: User, id: Str) -> Words? {
  claim (result is not none) == (words_are_for(db, user, id) and db.note_words.row(id) is not none)
  claim if result is some(words) {
    db.note_words.row(id) is some(it) and it == Private(it.owner, words)
  }

  if not may_read(user, try db.notes.get(id)) { return none }
  stored = try db.note_words.get(id)
  stored.read(private_rows.read_as(stored.owner))
}

// ## Writing notes

pub fn scene_to_note(db: State, user: User, id: Str) -> Scene {
  found = scene_to_write_about(db, user, id)
  if found.performer_id == user.id {
    fail calls.forbidden("You can't offer a note on your own scene.")
  }

  found
}

// Returns why the user can't edit this note or take it back, or none if they can.
pub fn edit_refusal(user: User, note: Note) -> Str? {
  if note.writer_id != user.id { return "Only its writer can change a note." }
  if note.is_opened() {
    return "That note has been opened, so it can't be changed or taken back."
  }

  if note.is_removed() {
    return "The facilitator has removed that note, so it can't be changed."
  }

  none
}

pub fn note_to_edit(db: State, user: User, id: Str) -> Note {
  note = readable_note(db, user, id)
  if edit_refusal(user, note) is some(reason) { fail calls.forbidden(reason) }
  note
}

// ## Offers

// Returns the note that's on offer under this code, with its id. The refusal is the same whether a
// note is further back in the line, held, removed, or not there at all.
pub fn note_on_offer(db: State, user: User, code: Str, week: Week) -> (Text, Note) {
  if weeks.allowance_left(db, user.id, week) == 0 {
    fail calls.invalid("You have no room for another note this week, unless you raise your number.")
  }

  line.on_offer(db, user.id, week).first_where(((id, note)) => note.offer_code(id) == code)
    else fail calls.not_found("That note is no longer on offer.")
}

// Returns the ids of the notes that the user has set aside. One that has since been removed is
// among them, or the user could tell that it had been.
pub fn notes_set_aside(db: State, user: User) -> List<Text> {
  received = db.notes.all_with_key(it => it.performer, user.id).keys()
  received.filter(id => db.notes.get(id)?.is_set_aside == true)
}

// ## Reading replies

// Whoever may read a note may read its replies, until it's removed. Then only a facilitator can,
// and not on their own scene.
pub spec fn replies_are_for(db: State, user: User, note_id: Str) -> Bool {
  note = db.notes.row(note_id) else return false
  if note.removal_reason is none { return words_are_for(db, user, note_id) }
  user.role >= Role.facilitator.rank() and user.id != note.performer_id
}

// Even so, a held answer is kept from the performer.
spec fn is_kept_from(db: State, user: User, note_id: Str, number: Int) -> Bool {
  note = db.notes.row(note_id) else return true
  user.id == note.performer_id and note.held_answers.has(number)
}

// Returns each reply that the user may read, with its number and its sender's id, in the order
// sent.
pub fn replies(db: State, user: User, note_id: Str) -> List<(Int, Text, Reply)> {
  spec theirs = db.replies.all()
    .under(note_id)
    .to_list()
    .filter(((key, _)) => not is_kept_from(db, user, note_id, key.1))
  claim result.size == if replies_are_for(db, user, note_id) { theirs.size } else { 0 }
  claim every i, (number, sender_id, reply) in result {
    theirs[i].0.1 == number and theirs[i].1 == Private(sender_id, reply)
  }

  note = db.notes.get(note_id) else return []
  is_allowed = if note.is_removed() {
    oversees(user, note.performer_id)
  } else {
    may_read(user, note)
  }

  if not is_allowed { return [] }
  sent = db.replies.all().under(note_id).to_list()
  shown =
    sent.filter(((key, _)) => user.id != note.performer_id or not note.held_answers.has(key.1))
  shown.map(((key, stored)) => {
    reply = stored.read(private_rows.read_as(stored.owner)) else panic("its owner can read it")
    (key.1, copy stored.owner, copy reply)
  })
}

// Whether the user is told if an answer has come.
pub fn sees_answering(user: User, note: Note) -> Bool { user.id == note.performer_id }

// Whether the user is told that their conversation has reached its limit. Once a note is removed,
// its writer may know nothing of its replies.
pub fn sees_as_full(db: State, user: User, id: Str) -> Bool {
  note = db.notes.get(id) else return false
  (user.id == note.performer_id or user.id == note.writer_id)
    and not note.is_removed()
    and limits.is_conversation_full(db, id)
}

// ## Replying

// While there's room, the performer can reply to a note that they can read, and its writer can when
// they're asked. `replies.send` claims that it accepts a reply just when this is true.
pub spec fn could_reply(db: State, user: User, id: Str) -> Bool {
  note = db.notes.row(id) else return false
  note.opening is not none
    and note.removal_reason is none
    and db.replies.count_under(id) < 50
    and (user.id == note.performer_id or (user.id == note.writer_id and note.is_answer_welcome))
}

// `replies.send` claims that it accepts a writer's answer just when this is true.
pub spec fn could_answer(db: State, user: User, id: Str) -> Bool {
  note = db.notes.row(id) else return false
  user.id == note.writer_id
    and note.opening is not none
    and note.removal_reason is none
    and note.is_answer_welcome
    and db.replies.count_under(id) < 50
}

type ReplyRefusal = removed | sealed | outsider | unasked | full

// Returns why the user can't reply to this note now, or none if they can. This is the whole rule,
// with the limit on replies, and the rest of this section goes by it.
fn reply_refusal(db: State, user: User, id: Str, note: Note) -> ReplyRefusal? {
  if note.is_removed() { return :removed }
  if not note.is_opened() { return :sealed }
  if user.id != note.performer_id {
    if user.id != note.writer_id { return :outsider }
    if not note.is_answer_welcome { return :unasked }
  }

  if limits.is_conversation_full(db, id) { :full } else { none }
}

pub fn note_to_reply_to(db: State, user: User, id: Str) -> Note {
  note = readable_note(db, user, id)
  refusal = reply_refusal(db, user, id, note) else return note
  fail match refusal {
    :removed => calls.forbidden("The facilitator has removed that note.")
    :sealed => calls.forbidden("That note hasn't been opened.")
    :outsider => calls.forbidden("Only the performer and the writer can reply.")
    :unasked => calls.forbidden("You can only answer when the performer asks you to.")
    :full => limits.reached(limits.replies_to_a_note, "replies to one note")
  }
}

pub fn may_reply(db: State, user: User, id: Str) -> Bool {
  db.notes.get(id) is some(note) and reply_refusal(db, user, id, note) is none
}

// Whether the user wrote this note, has been asked to answer it, and may reply.
pub fn may_answer(db: State, user: User, id: Str) -> Bool {
  note = db.notes.get(id) else return false
  note.writer_id == user.id and note.is_answer_welcome and reply_refusal(db, user, id, note) is none
}

// Returns the ids of the notes that the user can answer, once each.
pub fn notes_to_answer(db: State, user: User) -> List<Text> {
  claim every id: Text { result.has(id) == could_answer(db, user, id) }
  claim result.strictly_sorted((a, b) => a < b)

  asked = db.notes.all_with_key(it => it.asked_of, user.id).keys()
  asked.filter(id => may_answer(db, user, id))
}

// ## Facilitators

pub fn overseen_scene(db: State, staff: Staff, tx: Tx, id: Str) -> Scene {
  found = scene(db, User.of_staff(staff), id)
  if found.performer_id == tx.user_id {
    fail calls.forbidden("Only another facilitator can take down your scene, or put it back.")
  }

  found
}

pub fn overseen_note(db: State, staff: Staff, tx: Tx, id: Str) -> Note {
  note = readable_note(db, User.of_staff(staff), id)
  if note.performer_id == tx.user_id {
    fail calls.forbidden("Ask another facilitator to look after the notes on your own scenes.")
  }

  note
}

// To clear a note is to mark it as read or put it back, which its writer leaves to someone else.
pub fn may_clear(user: User, note: Note) -> Bool {
  oversees(user, note.performer_id) and user.id != note.writer_id
}

// Whether it's for the user to mark this note as read, and nobody has yet.
pub fn needs_reading(user: User, note: Note) -> Bool {
  may_clear(user, note) and not note.is_read_by_facilitator
}

// Whether the user is told that a note is held, or has a held answer. That would give the switch
// away to its writer, and the note or the answer to its performer.
pub fn sees_as_held(db: State, user: User, note: Note) -> Bool {
  oversees(user, note.performer_id) and not note.is_removed() and db.has_held_words(note)
}

// The note has to come from `overseen_note`.
pub fn check_may_clear(tx: Tx, note: Note) {
  if note.writer_id == tx.user_id {
    fail calls.forbidden("You wrote that note, so only another facilitator can do this.")
  }
}

// Returns the notes that the user looks after, with their ids, in the order received.
pub fn overseen_notes(db: State, user: User) -> List<(Text, Note)> {
  // A facilitator gets every note but those on their own scenes, whatever has become of it.
  claim if user.role >= Role.facilitator.rank() {
    result == db.notes.entries().filter(((_, note)) => note.performer_id != user.id)
  } else {
    result.is_empty()
  }

  if not is_facilitator(user) { return [] }
  db.notes.all().to_list().filter(((_, note)) => oversees(user, note.performer_id))
}
