// What the server saves, and the rules that it follows. Rows are held in memory, and each change is
// synced to a log on disk before the reply is sent.
import time
import unicode
import server/members
import server/private_rows { Private }
import server/saved_state
import server/store
import ./calendar { Week }
import ./roles { Role }
import ./rules

// A form shows the message that follows each `where`.
pub type UserName = Text
  where not it.is_blank() and it.char_count() <= 100, "Enter a name of up to 100 characters."

pub type Title = Text
  where not it.is_blank() and it.char_count() <= 80, "Give it a name of up to 80 characters."

pub type Description = Text where it.char_count() <= 2_000, "Keep this to 2,000 characters."

pub type Words = Text
  where not it.is_blank() and it.char_count() <= 2_000,
    "Write something, in up to 2,000 characters."

pub type Allowance = Int where 0 <= it <= 9, "Choose a number from 0 to 9."

// This leaves out letter case, and spaces at either end. It isn't unique, since people who already
// share a name keep it.
pub data NameIndexes { name_key: store.Index<Text> }

pub NameIndexes is store.Indexes<Text, UserName> {
  fn add_keys(edit self, _id: Text, name: UserName) { @name_key.add(unicode.name_key(name)) }
}

// `question` is what the performer would like the others to think about.
pub data SceneDetails { title: Title, about: Description = "", question: Description = "" }

pub data Scene {
  performer_id: Text,
  details: SceneDetails,
  shared_at: Moment,
  is_closed: Bool = false,
  takedown_reason: Text? = none,
}

pub fn Scene.is_down(self) -> Bool { @takedown_reason is not none }

pub data SceneIndexes { shared_by: store.Index<(Text, time.Date)> }  // by performer and UTC date

pub SceneIndexes is store.Indexes<Text, Scene> {
  fn add_keys(edit self, _id: Text, scene: Scene) {
    @shared_by.add((scene.performer_id, time.date(scene.shared_at)))
  }
}

// What stayed with someone, or the performer's answer to that.
pub data Comment { writer_id: Text, words: Words, written_at: Moment }

pub data CommentIndexes { scene_and_writer: store.Index<(Text, Text)> }

pub CommentIndexes is store.Indexes<(Text, Text), Comment> {
  fn add_keys(edit self, key: (Text, Text), comment: Comment) {
    @scene_and_writer.add((key.0, comment.writer_id))
  }
}

// Subjects come from a list, since a label that someone typed could carry an opinion.
pub table Subject | label: Str {
  pacing          | "Pacing"
  voice           | "Voice"
  movement        | "Movement"
  character       | "Character"
  feeling         | "Feeling"
  listening       | "Listening"
  script          | "The words"
  staging         | "Staging"
  beginning       | "The start"
  ending          | "The ending"
  other           | "Something else"
}

// `week` is the one whose allowance the note used.
pub data Opening { at: Moment, week: Week }

// The outside of a note. What it says is in `State.note_words`. `is_by_facilitator` goes by its
// writer's role when they last wrote or edited it. `held_answers` has the numbers of the replies
// that are being kept from its performer, and `has_released_answer` says whether any has been
// released since they last replied.
pub data Note {
  scene_id: Text,
  performer_id: Text,
  writer_id: Text,
  subject: Subject,
  offered_at: Moment,
  is_set_aside: Bool = false,
  opening: Opening? = none,
  is_answer_welcome: Bool = false,
  is_read_by_facilitator: Bool = false,
  removal_reason: Text? = none,
  random_code: Text? = none,
  is_by_facilitator: Bool = false,
  held_answers: List<Int> = [],
  has_released_answer: Bool = false,
}

pub fn Note.is_opened(self) -> Bool { @opening is not none }
pub fn Note.is_removed(self) -> Bool { @removal_reason is not none }
pub fn Note.is_waiting(self) -> Bool { not (@is_opened() or @is_removed() or @is_set_aside) }

// Whether a sealed note is kept from being offered. `is_read_first` is its performer's switch.
pub fn Note.is_offer_held(self, is_read_first: Bool) -> Bool {
  is_read_first and not (@is_opened() or @is_read_by_facilitator or @is_by_facilitator)
}

pub fn Note.with_answers_released(self) -> Note {
  if @held_answers.is_empty() { return self }
  Note { ..self, held_answers: [], has_released_answer: true }
}

// What a performer knows a sealed note by. They aren't sent its id, since that begins with the time
// when it was made, which could point to the writer. A note that was saved before there were codes
// goes by the rest of its id, from which the time can't be read.
pub fn Note.offer_code(self, id: Str) -> Text { @random_code else id.last_bytes(18) }

pub data NoteIndexes {
  scene: store.Index<Text>,
  writer: store.Index<Text>,
  scene_and_writer: store.Index<(Text, Text)>,
  performer: store.Index<Text>,
  waiting_for: store.Index<Text>,        // by performer
  opened_by: store.Index<(Text, Week)>,  // by performer and week
  asked_of: store.Index<Text>,           // by writer
}

pub NoteIndexes is store.Indexes<Text, Note> {
  fn add_keys(edit self, _id: Text, note: Note) {
    @scene.add(note.scene_id)
    @writer.add(note.writer_id)
    @scene_and_writer.add((note.scene_id, note.writer_id))
    @performer.add(note.performer_id)
    if note.is_waiting() { @waiting_for.add(note.performer_id) }
    if note.opening is some(opening) { @opened_by.add((note.performer_id, opening.week)) }
    if note.is_answer_welcome { @asked_of.add(note.writer_id) }
  }
}

pub data Reply { words: Words, sent_at: Moment }

pub type State {
  // By user id. Show these to others, and not email addresses.
  pub names: store.Table<Text, UserName, store.InMemory, NameIndexes> = store.Table(),
  pub scenes: store.Table<Text, Scene, store.InMemory, SceneIndexes> = store.Table(),

  // These are by scene and id.
  pub comments: store.Table<(Text, Text), Comment, store.InMemory, CommentIndexes> = store.Table(),
  pub allowances: store.Table<(Text, Week), Allowance> = store.Table(),  // by performer and week
  pub time_zone: Text = "UTC",

  // By performer. Each is their switch, "Have a facilitator read my notes first".
  pub read_first: store.Table<Text, Bool> = store.Table(),

  // Both are by the note's id, which sorts in the order received. The words belong to their writer.
  pub notes: store.Table<Text, Note, store.InMemory, NoteIndexes> = store.Table(),
  pub note_words: store.Table<Text, Private<Words>> = store.Table(),

  // By performer and writer. Each is an id that was made when the performer last opened a note from
  // that writer. It sorts among the notes' ids in the order of events, whatever the clock did.
  pub last_openings: store.Table<(Text, Text), Text> = store.Table(),

  // These are by the note's id, and then numbered from 0. Each belongs to its sender.
  pub replies: store.Table<(Text, Int), Private<Reply>> = store.Table(),
}

pub State is store.Tables

pub fn State.week_at(self, now: Moment) -> Week { calendar.week_of(now, @time_zone) }

pub fn State.title_of(self, scene_id: Str) -> Text {
  @scenes.get(scene_id)?.details.title else panic("a scene is never deleted")
}

pub fn State.is_read_first(self, performer_id: Str) -> Bool {
  @read_first.get(performer_id) else false
}

// Whether the note's offer is held, or any of its answers.
pub fn State.has_held_words(self, note: Note) -> Bool {
  note.is_offer_held(@is_read_first(note.performer_id)) or not note.held_answers.is_empty()
}

pub const database = saved_state.Database<State>.new()

// Users sign in with an email address that they've shown is theirs. Their session is in a cookie.
pub const store_options: saved_state.Options = saved_state.Options {
  members: members.Options {
    token_transport: :cookie,
    names: :confirmed_emails,
    // This lets one facilitator switch off the account of another who has left.
    top_role: Role.facilitator.rank(),
  },
}

pub State is saved_state.Stored {
  keeps_members = true
  keeps_jobs = true
  staff_role = Role.facilitator.rank()  // The lowest rank for an export that takes `Staff`.

  // This runs after every change, whichever mutation made it. If a rule is broken, nothing is
  // saved. Each `proved require` has `stet prove` show that no mutation can break that rule.
  fn rules(before: State, after: State, edit tx: saved_state.Tx) {
    // A new table won't compile until it's listed here, as a reminder to give it a rule.
    State {
      names: _,
      scenes: _,
      comments: _,
      allowances: _,
      time_zone: _,
      read_first: _,
      notes: _,
      note_words: _,
      last_openings: _,
      replies: _,
    } = after

    is_facilitator = tx.role >= Role.facilitator.rank()

    kept_names = tx.keeps_rule(
      "only a facilitator changes a name",
      rules.only_facilitator_names(before, after, is_facilitator),
    )
    proved require kept_names

    kept_apart = tx.keeps_rule(
      "nobody is given a name that someone else has",
      rules.new_names_are_free(before, after),
    )
    proved require kept_apart

    kept_scenes = tx.keeps_rule(
      "only its performer shares or changes a scene, and not while it's down",
      rules.only_own_scenes(before, after, tx.user_id),
    )
    proved require kept_scenes

    kept_takedowns = tx.keeps_rule(
      "only a facilitator takes down or puts back a scene, and never their own",
      rules.only_facilitator_takes_down(before, after, tx.user_id, is_facilitator),
    )
    proved require kept_takedowns

    kept_comments = tx.keeps_rule(
      "a comment is its writer's, though a facilitator may delete it",
      rules.only_own_comments(before, after, tx.user_id, is_facilitator),
    )
    proved require kept_comments

    kept_closed = tx.keeps_rule(
      "a scene that's closed or down takes no new comments or notes",
      rules.closed_scenes_take_nothing(before, after),
    )
    proved require kept_closed

    kept_sizes = tx.keeps_rule(
      "nobody adds more scenes, comments, notes or replies than the limits allow",
      rules.additions_are_within_limits(before, after),
    )
    proved require kept_sizes

    kept_allowances = tx.keeps_rule(
      "only a performer says how many notes they can take",
      rules.only_own_allowance(before, after, tx.user_id),
    )
    proved require kept_allowances

    kept_switches = tx.keeps_rule(
      "only a performer says whether their notes are read first",
      rules.only_own_switch(before, after, tx.user_id),
    )
    proved require kept_switches

    kept_time_zone = tx.keeps_rule(
      "only a facilitator sets the time zone",
      is_facilitator or after.time_zone == before.time_zone,
    )
    proved require kept_time_zone

    kept_week = tx.keeps_rule(
      "once anyone has chosen an allowance, only time changes the week",
      rules.week_stays(before, after, tx.now),
    )
    proved require kept_week

    kept_addresses = tx.keeps_rule(
      "a note is from its writer, to the performer of someone else's scene",
      rules.notes_are_addressed(before, after, tx.user_id),
    )
    proved require kept_addresses

    // This one isn't proved, since a proof doesn't know that `new_id` gives its ids in order.
    tx.guard_rule("a new note goes to the back of the line", rules.new_notes_go_last(before, after))

    kept_words = tx.keeps_rule(
      "a note and its writer's words are saved and deleted together",
      rules.notes_keep_their_words(before, after),
    )
    proved require kept_words

    kept_edits = tx.keeps_rule(
      "only its writer edits a note or takes it back",
      rules.only_writer_edits(before, after, tx.user_id),
    )
    proved require kept_edits

    kept_opened = tx.keeps_rule(
      "an opened note is never edited, deleted or sealed again",
      rules.opened_notes_stay(before, after),
    )
    proved require kept_opened

    kept_opener = tx.keeps_rule(
      "only the performer opens a note, and only one that's on offer",
      rules.only_offers_are_opened(before, after, tx.user_id, before.week_at(tx.now)),
    )
    proved require kept_opener

    kept_held = tx.keeps_rule(
      "while the switch is on, a member's note isn't opened or set aside until it's been read",
      rules.held_notes_stay_sealed(before, after),
    )
    proved require kept_held

    kept_roles = tx.keeps_rule(
      "a note is a facilitator's only if its writer was one when they last wrote or edited it",
      rules.notes_go_by_role(before, after, tx.user_id, is_facilitator),
    )
    proved require kept_roles

    kept_turns = tx.keeps_rule(
      "a writer's turn only moves when the performer opens one of their notes",
      rules.only_openings_move_turns(before, after, tx.user_id, before.week_at(tx.now)),
    )
    proved require kept_turns

    // These two aren't proved, since they depend on the order of ids too.
    tx.guard_rule(
      "an opening sends its writer to the back of the line",
      rules.opened_writers_go_last(before, after),
    )

    tx.guard_rule(
      "opening one offer never makes another disappear",
      rules.openings_keep_other_offers(before, after),
    )

    kept_limit = tx.keeps_rule(
      "nobody opens more notes in a week than they said they could take",
      rules.opened_within_allowance(before, after),
    )
    proved require kept_limit

    kept_aside = tx.keeps_rule(
      "only the performer sets a note aside or brings it back",
      rules.only_performer_sets_aside(before, after, tx.user_id),
    )
    proved require kept_aside

    kept_welcomes = tx.keeps_rule(
      "a writer replies only when the performer has asked them to",
      rules.writer_replies_when_asked(before, after, tx.user_id),
    )
    proved require kept_welcomes

    kept_answers = tx.keeps_rule(
      "a member's answer is held if it's sent while the switch is on, and no other reply ever is",
      rules.new_answers_are_held(before, after, is_facilitator),
    )
    proved require kept_answers

    kept_releases = tx.keeps_rule(
      "answers are released just when their note is marked as read, or the switch is turned off",
      rules.answers_are_released(before, after),
    )
    proved require kept_releases

    kept_news = tx.keeps_rule(
      "a released answer is announced until its performer next replies",
      rules.releases_are_announced(before, after),
    )
    proved require kept_news

    kept_removals = tx.keeps_rule(
      "only a facilitator removes a note or puts it back",
      rules.only_facilitator_removes(before, after, tx.user_id, is_facilitator),
    )
    proved require kept_removals

    kept_verdicts = tx.keeps_rule(
      "nobody puts back their own note, or marks it as read",
      rules.nobody_clears_their_own_note(before, after, tx.user_id),
    )
    proved require kept_verdicts

    kept_reading = tx.keeps_rule(
      "only a facilitator marks a note as read, and new words undo that",
      rules.new_words_are_unread(before, after, is_facilitator),
    )
    proved require kept_reading
  }
}
