// Reading notes. Whatever screen a note's words reach, they get there through `readable`.
import calls
import server/backend { User }
import ./access
import ./account
import ./answering
import ./roles { Role }
import ./state { State, Words }

pub type Subject = state.Subject
pub type Answering = answering.Answering

// What a writer puts in a note.
pub data Message { subject: Subject, words: Words }

pub type Status = sealed | opened | removed(reason: Text)

pub data ShownReply { sender: Text, words: Text, sent_at: Moment, is_held: Bool }

pub data ShownNote {
  key id: Text,
  scene_id: Text,
  scene_title: Text,
  performer: Text,
  writer: Text,
  offered_at: Moment,
  message: Message,
  status: Status,
  replies: List<ShownReply>,
  answering: Answering?,
  is_for_me: Bool,
  needs_reading: Bool,
  is_held: Bool,  // It's labeled "Held", for its offer or for any of its answers.
  is_full: Bool,
  may_see_scene: Bool,
  may_edit: Bool,
  may_reply: Bool,
  may_answer: Bool,
  may_moderate: Bool,
  may_clear: Bool,
}

pub fn status_of(note: state.Note) -> Status {
  if note.removal_reason is some(reason) { return :removed(reason) }
  if note.is_opened() { :opened } else { :sealed }
}

fn shown_reply(db: State, sender_id: Str, reply: state.Reply, is_held: Bool) -> ShownReply {
  sender = account.name_of(db, sender_id)
  ShownReply { sender, words: reply.words, sent_at: reply.sent_at, is_held }
}

// Whether a list has this note, if the user may read it. A note is always saved with its words.
pub spec fn is_listed(db: State, user: User, id: Str, notes: [ShownNote]) -> Bool {
  if access.words_are_for(db, user, id) and db.note_words.row(id) is not none {
    any shown in notes { shown.id == id }
  } else {
    true
  }
}

// Returns none if the user may not read this note.
pub fn readable(db: State, user: User, id: Str) -> ShownNote? {
  // ## Reading

  // Whoever may read a note is sent it.
  claim if access.words_are_for(db, user, id) and db.note_words.row(id) is not none {
    result?.id == id
  }

  // Nobody else is, and its replies go only to those who may read them.
  claim if result is some(shown) {
    access.words_are_for(db, user, id)
      and (shown.replies.is_empty() or access.replies_are_for(db, user, id))
  }

  // It gives its scene's title only to those who may see that scene.
  claim if result is some(shown) {
    if access.scene_is_for(db, user, shown.scene_id) {
      db.scenes.row(shown.scene_id)?.details.title == shown.scene_title
    } else {
      shown.scene_title == "A scene that was taken down"
    }
  }

  // ## Replying

  // Reply is offered just when the server would accept one.
  claim if result is some(shown) { shown.may_reply == access.could_reply(db, user, id) }

  // It's flagged for its writer to answer just when the server would accept that.
  claim if result is some(shown) {
    shown.id == id and shown.may_answer == access.could_answer(db, user, id)
  }

  // Its two people are told of the limit at 50 replies, and no sooner, unless it's removed.
  claim if result is some(shown) and db.notes.row(id) is some(it) {
    is_theirs = user.id == it.performer_id or user.id == it.writer_id
    shown.is_full == (is_theirs and it.removal_reason is none and db.replies.count_under(id) >= 50)
  }

  // ## Holding

  // Only a facilitator who isn't its performer sees it labeled "Held".
  claim if result?.is_held == true {
    user.role >= Role.facilitator.rank() and db.notes.row(id)?.performer_id != user.id
  }

  // An answer only has that label if its note does.
  claim if result is some(shown) and not shown.is_held {
    every reply in shown.replies { not reply.is_held }
  }

  // ## Announcing answers

  // Only its performer is told what has become of a question. They aren't told of an answer that's
  // held, or left waiting for one that can't be sent.
  claim if result?.answering is some(told) {
    db.notes.row(id) is some(it) and it.performer_id == user.id and match told {
      :waiting => db.replies.count_under(id) < 50
      :answered => it.has_released_answer
        or (db.replies.row((id, db.replies.count_under(id) - 1))?.owner == it.writer_id
          and not it.held_answers.has(db.replies.count_under(id) - 1))
    }
  }

  // An answer that has been released since they last replied never leaves them told nothing.
  claim if result is some(shown) and db.notes.row(id) is some(it) and it.performer_id == user.id {
    shown.answering is not none or not it.has_released_answer
  }

  words = try access.note_words(db, user, id)
  note = try db.notes.get(id)
  scene_title = access.scene_title(db, user, note)
  is_held = access.sees_as_held(db, user, note)
  ShownNote {
    id,
    scene_id: note.scene_id,
    scene_title: scene_title else "A scene that was taken down",
    performer: account.name_of(db, note.performer_id),
    writer: account.name_of(db, note.writer_id),
    offered_at: note.offered_at,
    message: Message { subject: note.subject, words },
    status: status_of(note),
    replies: access.replies(db, user, id).map(((number, from, reply)) => {
      shown_reply(db, from, reply, is_held and note.held_answers.has(number))
    }),
    answering: answering.shown_to(db, user, id),
    is_for_me: note.performer_id == user.id,
    needs_reading: access.needs_reading(user, note),
    is_held,
    is_full: access.sees_as_full(db, user, id),
    may_see_scene: scene_title is not none,
    may_edit: access.edit_refusal(user, note) is none,
    may_reply: access.may_reply(db, user, id),
    may_answer: access.may_answer(db, user, id),
    may_moderate: access.oversees(user, note.performer_id),
    may_clear: access.may_clear(user, note),
  }
}

// Returns those of these notes that the user may read. privacy.stet's proof can follow a `map` that
// reads the words, but not a `filter_map`.
pub fn readable_among(db: State, user: User, ids: [Text]) -> List<ShownNote> {
  claim every id in ids { is_listed(db, user, id, result) }
  claim every shown in result {
    ids.has(shown.id) and access.words_are_for(db, user, shown.id)
  }

  claim every shown in result { shown.may_answer == access.could_answer(db, user, shown.id) }
  claim if ids.all_distinct(id => id) { result.all_distinct(shown => shown.id) }

  without_gaps(ids.map(id => readable(db, user, id)))
}

fn without_gaps(notes: [ShownNote?]) -> List<ShownNote> {
  spec are_distinct = every i in 0..notes.size {
    every j in 0..i { notes[i] is none or notes[i]?.id != notes[j]?.id }
  }

  claim if are_distinct { result.all_distinct(shown => shown.id) }

  notes.filter_map(note => note)
}

// Reordering a list adds no note, loses none and repeats none.
proof fn same_notes(listed: [ShownNote], reordered: [ShownNote]) {
  require is_permutation(listed, reordered)
  claim every note in listed {
    any shown in reordered { shown.id == note.id }
  }

  claim every shown in reordered {
    any note in listed { shown.id == note.id }
  }

  claim listed.all_distinct(shown => shown.id) == reordered.all_distinct(shown => shown.id)

  permutation_distinct(listed, reordered, shown => shown.id)
}

export query one(user: User, db: State, id: Text) -> ShownNote {
  readable(db, user, id) else fail calls.not_found("That note is no longer here.")
}

// Gives the notes on a scene that the user may read, newest first.
export query on_scene(user: User, db: State, scene_id: Text) -> List<ShownNote> {
  claim succeeds and every id: Text {
    if db.notes.row(id)?.scene_id == scene_id { is_listed(db, user, id, result) }
  }

  ids = db.notes.all_with_key(it => it.scene, scene_id).reversed().keys()
  readable_among(db, user, ids)
}

// Gives the count beside From me.
export query to_answer_count(user: User, db: State) -> Int {
  claim succeeds and result == access.notes_to_answer(db, user).size

  access.notes_to_answer(db, user).size
}

// Begins with the notes that the user can answer. A note may be opened weeks after it was written,
// so a reply brings it back to the top of its group.
export query from_me(user: User, db: State) -> List<ShownNote> {
  claim succeeds and every id: Text {
    if db.notes.row(id)?.writer_id == user.id { is_listed(db, user, id, result) }
  }

  claim succeeds and result.all_distinct(shown => shown.id)
  claim succeeds and every shown in result { db.notes.row(shown.id)?.writer_id == user.id }
  claim succeeds
    and every i in 1..result.size { result[i - 1].may_answer or not result[i].may_answer }

  ids = db.notes.all_with_key(it => it.writer, user.id).keys()
  written = readable_among(db, user, ids)
  spec unsorted = written
  prove every id: Text {
    if db.notes.row(id)?.writer_id == user.id { is_listed(db, user, id, written) }
  }

  in_order =
    written.sorted_by(note => (note.may_answer, note.replies.last()?.sent_at else note.offered_at))
  proof same_notes(unsorted, in_order.reversed())
  in_order.reversed()
}

// Gives the notes that the user has opened, with the latest activity at the top. That goes by the
// replies that they're shown, so a held answer moves nothing.
export query for_me(user: User, db: State) -> List<ShownNote> {
  claim succeeds and every id: Text {
    if db.notes.row(id)?.performer_id == user.id { is_listed(db, user, id, result) }
  }

  claim succeeds and result.all_distinct(shown => shown.id)
  claim succeeds and every shown in result {
    db.notes.row(shown.id)?.performer_id == user.id and access.words_are_for(db, user, shown.id)
  }

  ids = db.notes.all_with_key(it => it.performer, user.id).keys()
  opened = readable_among(db, user, ids)
  spec unsorted = opened
  prove every id: Text {
    if db.notes.row(id)?.performer_id == user.id { is_listed(db, user, id, opened) }
  }

  // privacy.stet's proof can't follow a sort that's given the whole of `db`.
  outsides = db.notes
  in_order = opened.sorted_by(note => {
    opened_at = outsides.get(note.id)?.opening?.at else panic("its performer has opened it")
    (max(opened_at, note.replies.last()?.sent_at else opened_at), opened_at)
  })

  proof same_notes(unsorted, in_order.reversed())
  in_order.reversed()
}
