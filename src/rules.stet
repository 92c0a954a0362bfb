// The rules that every change has to follow, which rulebook.stet applies. Each compares the saved
// data before a change with the data after it.
import time
import unicode
import ./calendar { Week }
import ./limits
import ./line
import ./state { Scene, State }

// ## People

// A member can't change even their own, or they could pass for someone else.
pub fn only_facilitator_names(before: State, after: State, is_facilitator: Bool) -> Bool {
  after.names.all_changes(before.names, (_, _, _) => is_facilitator)
}

pub fn new_names_are_free(before: State, after: State) -> Bool {
  after.names.all_new_values(
    before.names,
    name => unicode.name_key(name),
    key => after.names.count_by(it => it.name_key, key) <= 1,
  )
}

// ## Scenes

// A scene is never deleted, since other people's words hang from it.
pub fn only_own_scenes(before: State, after: State, user_id: Str) -> Bool {
  after.scenes.all_changes(before.scenes, (_, old_scene, new_scene) => {
    scene = new_scene else return false
    was = old_scene else return scene.performer_id == user_id
    scene == Scene { ..was, takedown_reason: scene.takedown_reason }
      or (scene.performer_id == user_id and was.performer_id == user_id and not was.is_down())
  })
}

pub fn only_facilitator_takes_down(
  before: State,
  after: State,
  user_id: Str,
  is_facilitator: Bool,
) -> Bool {
  after.scenes.all_changes(before.scenes, (_, old_scene, new_scene) => {
    scene = new_scene else return true
    scene.takedown_reason == old_scene?.takedown_reason
      or (is_facilitator and scene.performer_id != user_id)
  })
}

pub fn only_own_comments(before: State, after: State, user_id: Str, is_facilitator: Bool) -> Bool {
  after.comments.all_changes(before.comments, (_, old_comment, new_comment) => {
    match (old_comment, new_comment) {
      (none, some(added)) => added.writer_id == user_id
      (some(deleted), none) => deleted.writer_id == user_id or is_facilitator
      else => old_comment?.writer_id == user_id and new_comment?.writer_id == user_id
    }
  })
}

pub fn closed_scenes_take_nothing(before: State, after: State) -> Bool {
  comments = after.comments.all_changes(before.comments, (key, old_comment, _) => {
    old_comment is not none or is_open(before, key.0)
  })

  notes = after.notes.all_new_values(before.notes, note => note.scene_id, id => is_open(before, id))
  comments and notes
}

fn is_open(db: State, scene_id: Str) -> Bool {
  db.scenes.get(scene_id) is some(scene) and not scene.is_closed and not scene.is_down()
}

// ## Limits

// This tests only what's added, so that rows from before there were limits can still be changed.
pub fn additions_are_within_limits(before: State, after: State) -> Bool {
  scenes = after.scenes.all_new_values(
    before.scenes,
    scene => (scene.performer_id, time.date(scene.shared_at)),
    key => after.scenes.count_by(it => it.shared_by, key) <= limits.scenes_a_day,
  )

  comments = after.comments.all_changes(before.comments, (key, old_comment, new_comment) => {
    comment = new_comment else return true
    count = after.comments.count_by(it => it.scene_and_writer, (key.0, comment.writer_id))
    old_comment is not none or count <= limits.comments_on_a_scene
  })

  notes = after.notes.all_new_values(
    before.notes,
    note => (note.scene_id, note.writer_id),
    key => after.notes.count_by(it => it.scene_and_writer, key) <= limits.notes_on_a_scene,
  )

  replies = after.replies.all_changes(before.replies, (key, old_reply, _) => {
    old_reply is not none or after.replies.count_under(key.0) <= limits.replies_to_a_note
  })

  scenes and comments and notes and replies
}

// ## Weeks

pub fn only_own_allowance(before: State, after: State, user_id: Str) -> Bool {
  after.allowances.all_changes(before.allowances, (key, _, _) => key.0 == user_id)
}

pub fn only_facilitator_sets_zone(before: State, after: State, is_facilitator: Bool) -> Bool {
  is_facilitator or after.time_zone == before.time_zone
}

// Moving to another week would swap everyone's allowance, and what they've used of it, without
// editing a row. A workshop that's still being set up has none to swap.
pub fn week_stays(before: State, after: State, now: Moment) -> Bool {
  after.week_at(now) == before.week_at(now) or before.allowances.size() == 0
}

// ## Notes

pub fn notes_are_addressed(before: State, after: State, user_id: Str) -> Bool {
  after.notes.all_changes(before.notes, (_, old_note, new_note) => {
    note = new_note else return true
    if old_note is some(was) {
      return note.writer_id == was.writer_id
        and note.performer_id == was.performer_id
        and note.scene_id == was.scene_id
    }

    note.writer_id == user_id
      and note.performer_id != user_id
      and after.scenes.get(note.scene_id)?.performer_id == note.performer_id
  })
}

// Otherwise a performer could spend their allowance on an empty envelope, or words that were taken
// back could stay on the server.
pub fn notes_keep_their_words(before: State, after: State) -> Bool {
  outside = after.notes.all_changes(before.notes, (id, old_note, new_note) => {
    (old_note is none) == (new_note is none) or after.note_words.has(id) == after.notes.has(id)
  })

  inside = after.note_words.all_changes(before.note_words, (id, _, new_words) => {
    new_words?.owner == after.notes.get(id)?.writer_id
  })

  outside and inside
}

// A removed note is frozen, so that the facilitator keeps a record of it.
pub fn only_writer_edits(before: State, after: State, user_id: Str) -> Bool {
  outside = after.notes.all_changes(before.notes, (_, old_note, new_note) => {
    was = old_note else return true
    new_note?.subject == was.subject or (was.writer_id == user_id and not was.is_removed())
  })

  inside = after.note_words.all_changes(before.note_words, (id, _, _) => {
    was = before.notes.get(id) else return after.notes.has(id)
    was.writer_id == user_id and not was.is_removed()
  })

  outside and inside
}

pub fn opened_notes_stay(before: State, after: State) -> Bool {
  outside = after.notes.all_changes(before.notes, (_, old_note, new_note) => {
    was = old_note else return true
    was.opening is none
      or (new_note is some(note) and note.subject == was.subject and note.opening == was.opening)
  })

  inside = after.note_words.all_changes(before.note_words, (id, _, _) => {
    was = before.notes.get(id) else return true
    was.opening is none
  })

  outside and inside
}

// ## Offers

pub fn only_offers_are_opened(before: State, after: State, user_id: Str, this_week: Week) -> Bool {
  after.notes.all_changes(before.notes, (id, old_note, new_note) => {
    opening = new_note?.opening else return true
    was = old_note else return false
    if was.is_opened() { return true }

    was.performer_id == user_id
      and not was.is_removed()
      and opening.week == this_week
      and line.on_offer(before, user_id, this_week).any(offer => offer.0 == id)
  })
}

// This counts the opened notes afresh, and so doesn't depend on how offers are chosen.
pub fn opened_within_allowance(before: State, after: State) -> Bool {
  after.notes.all_new_values(
    before.notes,
    note => (note.performer_id, note.opening),
    ((performer_id, new_opening)) => {
      opening = new_opening else return true
      key = (performer_id, opening.week)
      after.notes.count_by(it => it.opened_by, key) <= (after.allowances.get(key) else 0)
    },
  )
}

pub fn only_performer_sets_aside(before: State, after: State, user_id: Str) -> Bool {
  after.notes.all_changes(before.notes, (_, old_note, new_note) => {
    note = new_note else return true
    note.is_set_aside == (old_note?.is_set_aside else false) or note.performer_id == user_id
  })
}

pub fn only_openings_move_turns(
  before: State,
  after: State,
  user_id: Str,
  this_week: Week,
) -> Bool {
  after.last_openings.all_changes(before.last_openings, (key, _, _) => {
    key.0 == user_id and line.on_offer(before, user_id, this_week).any(((id, note)) => {
      note.writer_id == key.1 and after.notes.get(id)?.opening is not none
    })
  })
}

// Whether an id sorts after every one that a turn in this performer's line could date from.
fn is_latest(db: State, performer_id: Str, id: Str) -> Bool {
  db.notes.all().from(id).limit(1).count() == 0
    and db.last_openings.all().under(performer_id).values().all(opening => opening < id)
}

pub fn new_notes_go_last(before: State, after: State) -> Bool {
  after.notes.all_changes(before.notes, (id, old_note, new_note) => {
    note = new_note else return true
    old_note is not none or is_latest(before, note.performer_id, id)
  })
}

pub fn opened_writers_go_last(before: State, after: State) -> Bool {
  after.notes.all_changes(before.notes, (_, old_note, new_note) => {
    note = new_note else return true
    if note.opening == old_note?.opening { return true }
    after.last_openings.get((note.performer_id, note.writer_id)) is some(id)
      and is_latest(before, note.performer_id, id)
  })
}

pub fn openings_keep_other_offers(before: State, after: State) -> Bool {
  after.notes.all_new_values(
    before.notes,
    note => (note.performer_id, note.opening),
    ((performer_id, new_opening)) => {
      opening = new_opening else return true
      still_offered = line.on_offer(after, performer_id, opening.week)
      line.on_offer(before, performer_id, opening.week).all(((id, _)) => {
        after.notes.get(id)?.opening is not none or still_offered.any(offer => offer.0 == id)
      })
    },
  )
}

// ## Replies

// A writer's reply uses up the performer's welcome, which only the performer can give again.
pub fn writer_replies_when_asked(before: State, after: State, user_id: Str) -> Bool {
  welcomes = after.notes.all_changes(before.notes, (_, old_note, new_note) => {
    note = new_note else return true
    not note.is_answer_welcome
      or old_note?.is_answer_welcome == true
      or note.performer_id == user_id
  })

  replies = after.replies.all_changes(before.replies, (key, old_reply, new_reply) => {
    (note_id, number) = key
    note = before.notes.get(note_id) else return false
    is_next = old_reply is none and number == before.replies.count_under(note_id)
    uses_welcome = note.is_answer_welcome and after.notes.get(note_id)?.is_answer_welcome == false
    has_turn = note.performer_id == user_id or (note.writer_id == user_id and uses_welcome)
    is_next
      and has_turn
      and new_reply?.owner == user_id
      and note.is_opened()
      and not note.is_removed()
  })

  welcomes and replies
}

// ## The switch

pub fn only_own_switch(before: State, after: State, user_id: Str) -> Bool {
  after.read_first.all_changes(before.read_first, (performer_id, _, _) => performer_id == user_id)
}

// This doesn't depend on how offers are chosen. `new_words_are_unread` ties a mark to its words.
pub fn held_notes_stay_sealed(before: State, after: State) -> Bool {
  after.notes.all_changes(before.notes, (_, old_note, new_note) => {
    (some(was), some(note)) = (old_note, new_note) else return true
    is_taken_up = note.opening != was.opening or (note.is_set_aside and not was.is_set_aside)
    not is_taken_up
      or before.read_first.get(was.performer_id) != true
      or was.is_read_by_facilitator
      or was.is_by_facilitator
  })
}

// Otherwise a member's words could pass for a facilitator's, and not be held.
pub fn notes_go_by_role(before: State, after: State, user_id: Str, is_facilitator: Bool) -> Bool {
  outside = after.notes.all_changes(before.notes, (_, old_note, new_note) => {
    note = new_note else return true
    (note.subject == old_note?.subject and note.is_by_facilitator == old_note?.is_by_facilitator)
      or (note.writer_id == user_id and note.is_by_facilitator == is_facilitator)
  })

  inside = after.note_words.all_changes(before.note_words, (id, _, _) => {
    note = after.notes.get(id) else return true
    note.is_by_facilitator == is_facilitator
  })

  outside and inside
}

pub fn new_answers_are_held(before: State, after: State, is_facilitator: Bool) -> Bool {
  replies = after.replies.all_changes(before.replies, ((note_id, number), _, new_reply) => {
    note = after.notes.get(note_id) else return false
    is_members_answer = new_reply?.owner != note.performer_id and not is_facilitator
    is_on = after.read_first.get(note.performer_id) == true
    if is_members_answer and is_on { note.held_answers.has(number) } else { true }
  })

  // So nothing that had already reached the performer is hidden.
  holds = after.notes.all_changes(before.notes, (id, old_note, new_note) => {
    note = new_note else return true
    was = old_note else return note.held_answers.is_empty()
    note.held_answers.all(number => {
      was.held_answers.has(number)
        or (not before.replies.has((id, number))
          and after.replies.get((id, number))?.owner == note.writer_id
          and after.read_first.get(note.performer_id) == true
          and not is_facilitator)
    })
  })

  replies and holds
}

pub fn answers_are_released(before: State, after: State) -> Bool {
  on_marking = after.notes.all_changes(before.notes, (_, old_note, new_note) => {
    (some(was), some(note)) = (old_note, new_note) else return true
    if note.is_read_by_facilitator {
      return was.is_read_by_facilitator or note.held_answers.is_empty()
    }

    after.read_first.get(note.performer_id) != true
      or was.held_answers.all(number => note.held_answers.has(number))
  })

  on_switching = after.read_first.all_changes(before.read_first, (performer_id, _, is_on) => {
    received = after.notes.all_with_key(it => it.performer, performer_id)
    is_on == true or received.values().all(note => note.held_answers.is_empty())
  })

  on_marking and on_switching
}

// A released answer may appear above a later reply, where nothing else would point to it.
pub fn releases_are_announced(before: State, after: State) -> Bool {
  notes = after.notes.all_changes(before.notes, (id, old_note, new_note) => {
    note = new_note else return true
    was = old_note else return not note.has_released_answer
    is_releasing = note.held_answers.size < was.held_answers.size
    has_replied =
      after.replies.get((id, before.replies.count_under(id)))?.owner == note.performer_id
    if is_releasing { return note.has_released_answer }
    note.has_released_answer == was.has_released_answer or (has_replied and was.has_released_answer)
  })

  replies = after.replies.all_changes(before.replies, (key, _, new_reply) => {
    note = after.notes.get(key.0) else return false
    new_reply?.owner != note.performer_id or not note.has_released_answer
  })

  notes and replies
}

// ## Facilitators

pub fn only_facilitator_removes(
  before: State,
  after: State,
  user_id: Str,
  is_facilitator: Bool,
) -> Bool {
  after.notes.all_changes(before.notes, (_, old_note, new_note) => {
    note = new_note else return true
    note.removal_reason == old_note?.removal_reason
      or (is_facilitator and note.performer_id != user_id)
  })
}

// This holds for a note's writer and its performer, whatever their role. Rewording the reason for
// a removal would overrule it too.
pub fn nobody_clears_their_own_note(before: State, after: State, user_id: Str) -> Bool {
  after.notes.all_changes(before.notes, (_, old_note, new_note) => {
    note = new_note else return true
    if user_id != note.writer_id and user_id != note.performer_id { return true }

    reason = old_note?.removal_reason
    (reason is none or note.removal_reason == reason)
      and (not note.is_read_by_facilitator or old_note?.is_read_by_facilitator == true)
  })
}

pub fn new_words_are_unread(before: State, after: State, is_facilitator: Bool) -> Bool {
  marks = after.notes.all_new_values(
    before.notes,
    note => note.is_read_by_facilitator,
    is_read => is_facilitator or not is_read,
  )
  edits =
    after.note_words.all_changes(before.note_words, (id, _, _) => not is_marked_read(after, id))
  replies =
    after.replies.all_changes(before.replies, (key, _, _) => not is_marked_read(after, key.0))
  subjects = after.notes.all_changes(before.notes, (id, old_note, new_note) => {
    new_note?.subject == old_note?.subject or not is_marked_read(after, id)
  })

  marks and edits and replies and subjects
}

fn is_marked_read(db: State, note_id: Str) -> Bool {
  db.notes.get(note_id)?.is_read_by_facilitator == true
}
