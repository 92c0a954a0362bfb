// Proves that what a note says makes no difference to anyone who may not read it: not to a reply, a
// count, an order or a refusal. Nor does a performer's switch, to another member, or a held
// answer, to what its performer is told. Nothing calls this code.
import calls { Edit, Seen }
import server/backend { Now, Staff, Tx, User }
import server/private_rows { Private }
import ./access
import ./answering
import ./desk { Tray }
import ./line
import ./moderation
import ./notes { Message, ShownNote }
import ./offers { MyWeek }
import ./replies
import ./roles { Role }
import ./state { State, Words }
import ./writing

type Outcome<T, E> = replied(T) | refused(E)

fn outcome<T, E>(call: fn() -> T fails E) -> Outcome<T, E> {
  :replied(call() catch refusal { return :refused(refusal) })
}

// Every query that shows a note or an offer. Add a case for each new one.
pub type Query = one(id: Text) | on_scene(id: Text) | from_me | to_answer_count | for_me | my_week

type Answer = note(ShownNote) | list(List<ShownNote>) | count(Int) | week(MyWeek)

fn Query.ask(self, user: User, db: State, now: Now) -> Answer {
  match self {
    :one(id) => :note(notes.one(user, db, id))
    :on_scene(id) => :list(notes.on_scene(user, db, id))
    :from_me => :list(notes.from_me(user, db))
    :to_answer_count => :count(notes.to_answer_count(user, db))
    :for_me => :list(notes.for_me(user, db))
    :my_week => :week(offers.my_week(user, db, now))
  }
}

// ## A note's words

// Other words for one note.
pub data Rewording { note_id: Text, words: Words }

// Returns the data as it would be with those words, or as it is if the user may read that note. The
// claim on `access.note_words` says who that is.
fn Rewording.hidden_from(self, user: User, db: State) -> State {
  var other = copy db
  if access.note_words(db, user, @note_id) is none and db.note_words.get(@note_id) is some(was) {
    other.note_words.put(@note_id, Private(was.owner, @words))
  }

  other
}

// Those queries are the same whatever a note that the user may not read says.
pub fn queries_tell_nothing(
  db: State,
  secret: Rewording,
  user: User,
  now: Now,
  asked: Query,
) -> ProofOnly<Bool> fails nothing {
  claim result

  other = secret.hidden_from(user, db)
  prove every id: Text {
    identical(notes.readable(db, user, id), notes.readable(other, user, id))
  }

  proof same_members_sorted(
    access.notes_to_answer(db, user),
    access.notes_to_answer(other, user),
    (a, b) => a < b,
  )
  first = outcome(() => asked.ask(user, db, now))
  second = outcome(() => asked.ask(user, other, now))
  proof_only(identical(first, second))
}

// So are the desk's trays, which matters for a facilitator who performs.
pub fn desk_tells_nothing(
  db: State,
  secret: Rewording,
  staff: Staff,
  tray: Tray,
  page: Int,
) -> ProofOnly<Bool> fails nothing {
  claim result

  user = User.of_staff(staff)
  other = secret.hidden_from(user, db)
  prove every id: Text {
    identical(notes.readable(db, user, id), notes.readable(other, user, id))
  }

  first = outcome(() => desk.list(staff, db, tray, page))
  second = outcome(() => desk.list(staff, other, tray, page))
  proof_only(identical(first, second))
}

// An edit is compared with the saved words, so it mustn't be a way to test a guess at them.
pub fn revising_tells_nothing(
  edit db: State,
  secret: Rewording,
  user: User,
  id: Text,
  change: Edit<Message>,
) -> ProofOnly<Bool> fails nothing {
  claim result

  var other = secret.hidden_from(user, db)
  first = outcome(() => writing.revise(user, edit db, id, change))

  // allow(lost-edit): only the replies are compared.
  second = outcome(() => writing.revise(user, edit other, id, change))
  proof_only(identical(first, second))
}

// Nor must taking a note back.
pub fn taking_back_tells_nothing(
  edit db: State,
  secret: Rewording,
  user: User,
  id: Text,
  seen: Seen<Message>,
) -> ProofOnly<Bool> fails nothing {
  claim result

  var other = secret.hidden_from(user, db)
  first = outcome(() => writing.take_back(user, edit db, id, seen))

  // allow(lost-edit): only the replies are compared.
  second = outcome(() => writing.take_back(user, edit other, id, seen))
  proof_only(identical(first, second))
}

// Nor must a facilitator's decisions, each of which is compared with what this looks up.
pub fn deciding_tells_nothing(
  db: State,
  secret: Rewording,
  staff: Staff,
  tx: Tx,
  id: Text,
) -> ProofOnly<Bool> fails nothing {
  claim result

  other = secret.hidden_from(User.of_staff(staff), db)
  first = outcome(() => moderation.look_up(db, staff, tx, id))
  second = outcome(() => moderation.look_up(other, staff, tx, id))
  proof_only(identical(first, second))
}

// ## A performer's switch

fn with_switch(db: State, performer_id: Str, is_on: Bool) -> State {
  var other = copy db
  other.read_first.put(performer_id, is_on)
  other
}

// To a member, each Query is the same whichever way someone else's switch is set.
pub fn switch_tells_nothing(
  db: State,
  performer_id: Text,
  is_on: Bool,
  user: User,
  now: Now,
  asked: Query,
) -> ProofOnly<Bool> fails nothing {
  claim result

  if user.id == performer_id or user.role >= Role.facilitator.rank() { return proof_only(true) }
  other = with_switch(db, performer_id, is_on)
  prove identical(
    line.on_offer(db, user.id, db.week_at(now)),
    line.on_offer(other, user.id, db.week_at(now)),
  )
  prove every id: Text {
    identical(notes.readable(db, user, id), notes.readable(other, user, id))
  }

  proof same_members_sorted(
    access.notes_to_answer(db, user),
    access.notes_to_answer(other, user),
    (a, b) => a < b,
  )
  first = outcome(() => asked.ask(user, db, now))
  second = outcome(() => asked.ask(user, other, now))
  proof_only(identical(first, second))
}

// ## A held answer

// A held answer doesn't change what the performer is told of their question, unless it reaches the
// limit on replies.
pub fn held_answer_is_not_announced(
  edit db: State,
  writer: User,
  performer: User,
  now: Now,
  id: Text,
  words: Words,
) -> ProofOnly<Bool> fails nothing {
  claim result

  is_held = db.notes.get(id)?.performer_id == performer.id
    and db.read_first.get(performer.id) == true
    and writer.id != performer.id
    and writer.role < Role.facilitator.rank()
  told = answering.shown_to(db, performer, id)
  replies.send(writer, edit db, now, id, words) catch _ { return proof_only(true) }
  if not is_held or db.replies.count_under(id) >= 50 { return proof_only(true) }
  proof_only(answering.shown_to(db, performer, id) == told)
}
