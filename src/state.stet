// What the server saves. Rows are held in memory, and each change is synced to a log on disk before
// the reply is sent.
import time
import unicode
import server/members
import server/private_rows { Private }
import server/saved_state
import server/store
import ./calendar { Week }
import ./roles { Role }
import ./rules

part rulebook

// A form shows the message that follows each `where`.
pub type UserName = Text
  where not it.is_blank() and it.char_count() <= 100, "Enter a name of up to 100 characters."

pub type Title = Text
  where not it.is_blank() and it.char_count() <= 80, "Give it a name of up to 80 characters."

pub type Description = Text where it.char_count() <= 2_000, "Keep this to 2,000 characters."

pub type Words = Text
  where not it.is_blank() and it.char_count() <= 2_000,
    "Write something, in up to 2,000 characters."

pub type Allowance = Int where 0 <= it <= 9, "Choose a number from 0 to 9."

// This leaves out letter case, and spaces at either end. It isn't unique, since people who already
// share a name keep it.
pub data NameIndexes { name_key: store.Index<Text> }

pub NameIndexes is store.Indexes<Text, UserName> {
  fn add_keys(edit self, _id: Text, name: UserName) { @name_key.add(unicode.name_key(name)) }
}

// `question` is what the performer would like the others to think about.
pub data SceneDetails { title: Title, about: Description = "", question: Description = "" }

pub data Scene {
  performer_id: Text,
  details: SceneDetails,
  shared_at: Moment,
  is_closed: Bool = false,
  takedown_reason: Text? = none,
}

pub fn Scene.is_down(self) -> Bool { @takedown_reason is not none }

pub data SceneIndexes { shared_by: store.Index<(Text, time.Date)> }  // by performer and UTC date

pub SceneIndexes is store.Indexes<Text, Scene> {
  fn add_keys(edit self, _id: Text, scene: Scene) {
    @shared_by.add((scene.performer_id, time.date(scene.shared_at)))
  }
}

// What stayed with someone, or the performer's answer to that.
pub data Comment { writer_id: Text, words: Words, written_at: Moment }

pub data CommentIndexes { scene_and_writer: store.Index<(Text, Text)> }

pub CommentIndexes is store.Indexes<(Text, Text), Comment> {
  fn add_keys(edit self, key: (Text, Text), comment: Comment) {
    @scene_and_writer.add((key.0, comment.writer_id))
  }
}

// Subjects come from a list, since a label that someone typed could carry an opinion.
pub table Subject | label: Str {
  pacing          | "Pacing"
  voice           | "Voice"
  movement        | "Movement"
  character       | "Character"
  feeling         | "Feeling"
  listening       | "Listening"
  script          | "The words"
  staging         | "Staging"
  beginning       | "The start"
  ending          | "The ending"
  other           | "Something else"
}

// `week` is the one whose allowance the note used.
pub data Opening { at: Moment, week: Week }

// The outside of a note. What it says is in `State.note_words`. `is_by_facilitator` goes by its
// writer's role when they last wrote or edited it. `held_answers` has the numbers of the replies
// that are being kept from its performer, and `has_released_answer` says whether any has been
// released since they last replied.
pub data Note {
  scene_id: Text,
  performer_id: Text,
  writer_id: Text,
  subject: Subject,
  offered_at: Moment,
  is_set_aside: Bool = false,
  opening: Opening? = none,
  is_answer_welcome: Bool = false,
  is_read_by_facilitator: Bool = false,
  removal_reason: Text? = none,
  random_code: Text? = none,
  is_by_facilitator: Bool = false,
  held_answers: List<Int> = [],
  has_released_answer: Bool = false,
}

pub fn Note.is_opened(self) -> Bool { @opening is not none }
pub fn Note.is_removed(self) -> Bool { @removal_reason is not none }
pub fn Note.is_waiting(self) -> Bool { not (@is_opened() or @is_removed() or @is_set_aside) }

// Whether a sealed note is kept from being offered. `is_read_first` is its performer's switch.
pub fn Note.is_offer_held(self, is_read_first: Bool) -> Bool {
  is_read_first and not (@is_opened() or @is_read_by_facilitator or @is_by_facilitator)
}

pub fn Note.with_answers_released(self) -> Note {
  if @held_answers.is_empty() { return self }
  Note { ..self, held_answers: [], has_released_answer: true }
}

// What a performer knows a sealed note by. They aren't sent its id, since that begins with the time
// when it was made, which could point to the writer. A note that was saved before there were codes
// goes by the rest of its id, from which the time can't be read.
pub fn Note.offer_code(self, id: Str) -> Text { @random_code else id.last_bytes(18) }

pub data NoteIndexes {
  scene: store.Index<Text>,
  writer: store.Index<Text>,
  scene_and_writer: store.Index<(Text, Text)>,
  performer: store.Index<Text>,
  waiting_for: store.Index<Text>,        // by performer
  opened_by: store.Index<(Text, Week)>,  // by performer and week
  asked_of: store.Index<Text>,           // by writer
}

pub NoteIndexes is store.Indexes<Text, Note> {
  fn add_keys(edit self, _id: Text, note: Note) {
    @scene.add(note.scene_id)
    @writer.add(note.writer_id)
    @scene_and_writer.add((note.scene_id, note.writer_id))
    @performer.add(note.performer_id)
    if note.is_waiting() { @waiting_for.add(note.performer_id) }
    if note.opening is some(opening) { @opened_by.add((note.performer_id, opening.week)) }
    if note.is_answer_welcome { @asked_of.add(note.writer_id) }
  }
}

pub data Reply { words: Words, sent_at: Moment }

pub type State {
  // By user id. Show these to others, and not email addresses.
  pub names: store.Table<Text, UserName, store.InMemory, NameIndexes> = store.Table(),
  pub scenes: store.Table<Text, Scene, store.InMemory, SceneIndexes> = store.Table(),

  // These are by scene and id.
  pub comments: store.Table<(Text, Text), Comment, store.InMemory, CommentIndexes> = store.Table(),
  pub allowances: store.Table<(Text, Week), Allowance> = store.Table(),  // by performer and week
  pub time_zone: Text = "UTC",

  // By performer. Each is their switch, "Have a facilitator read my notes first".
  pub read_first: store.Table<Text, Bool> = store.Table(),

  // Both are by the note's id, which sorts in the order received. The words belong to their writer.
  pub notes: store.Table<Text, Note, store.InMemory, NoteIndexes> = store.Table(),
  pub note_words: store.Table<Text, Private<Words>> = store.Table(),

  // By performer and writer. Each is an id that was made when the performer last opened a note from
  // that writer. It sorts among the notes' ids in the order of events, whatever the clock did.
  pub last_openings: store.Table<(Text, Text), Text> = store.Table(),

  // These are by the note's id, and then numbered from 0. Each belongs to its sender.
  pub replies: store.Table<(Text, Int), Private<Reply>> = store.Table(),
}

pub State is store.Tables

pub fn State.week_at(self, now: Moment) -> Week { calendar.week_of(now, @time_zone) }

pub fn State.title_of(self, scene_id: Str) -> Text {
  @scenes.get(scene_id)?.details.title else panic("a scene is never deleted")
}

pub fn State.is_read_first(self, performer_id: Str) -> Bool {
  @read_first.get(performer_id) else false
}

// Whether the note's offer is held, or any of its answers.
pub fn State.has_held_words(self, note: Note) -> Bool {
  note.is_offer_held(@is_read_first(note.performer_id)) or not note.held_answers.is_empty()
}

pub const database = saved_state.Database<State>.new()

// Users sign in with an email address that they've shown is theirs. Their session is in a cookie.
pub const store_options: saved_state.Options = saved_state.Options {
  members: members.Options {
    token_transport: :cookie,
    names: :confirmed_emails,
    // This lets one facilitator switch off the account of another who has left.
    top_role: Role.facilitator.rank(),
  },
}
