// What a performer is offered, and what they do about it.
import calls { Seen }
import server/backend { Now, Tx, User }
import ./access
import ./calendar
import ./line
import ./offer_rule
import ./state { Allowance, Note, Opening, State, Subject }
import ./weeks

// This is all that a performer is told about a sealed note.
pub data Offer { key code: Text, subject: Subject, scene_id: Text, scene_title: Text }

// `allowance` is none until the performer has chosen one for this week.
pub data MyWeek {
  allowance: Allowance?,
  opened: Int,
  left: Int,
  offers: List<Offer>,
  has_set_aside: Bool,
  is_read_first: Bool,
}

fn envelope(db: State, id: Str, note: Note) -> Offer {
  Offer {
    code: note.offer_code(id),
    subject: note.subject,
    scene_id: note.scene_id,
    scene_title: db.title_of(note.scene_id),
  }
}

// This names every field, so that nothing about a note's writer, time or words can be added to one.
spec fn is_envelope_of(db: State, offer: Offer, id: Str, note: Note) -> Bool {
  scene = db.scenes.row(note.scene_id) else return false
  offer == Offer {
    code: note.random_code else id.last_bytes(18),
    subject: note.subject,
    scene_id: note.scene_id,
    scene_title: scene.details.title,
  }
}

export query my_week(user: User, db: State, now: Now) -> MyWeek {
  // The performer is sent an envelope for each note that the brief says to offer, in that order.
  spec this_week = calendar.week_of(now, db.time_zone)
  spec notes = line.on_offer(db, user.id, this_week)
  claim succeeds
    and offer_rule.holds(db, user.id, this_week, notes)
    and result.offers.size == notes.size
  claim succeeds
    and every i, offer in result.offers { is_envelope_of(db, offer, notes[i].0, notes[i].1) }

  claim succeeds
    and result.allowance == db.allowances.row((user.id, this_week))
    and result.opened == min(offer_rule.opened_count(db, user.id, this_week), 1 << 50)
    and result.left == offer_rule.allowance_left(db, user.id, this_week)
    and result.is_read_first == (db.read_first.row(user.id) == true)

  // What's been opened and what's on offer never add up to more than the performer asked for.
  spec asked_for = db.allowances.row((user.id, db.week_at(now))) else 0
  claim if succeeds and result.offers.size > 0 { result.opened + result.offers.size <= asked_for }

  week = db.week_at(now)
  MyWeek {
    allowance: db.allowances.get((user.id, week)),
    opened: weeks.opened_count(db, user.id, week),
    left: weeks.allowance_left(db, user.id, week),
    offers: line.on_offer(db, user.id, week).map(((id, note)) => envelope(db, id, note)),
    has_set_aside: not access.notes_set_aside(db, user).is_empty(),
    is_read_first: db.is_read_first(user.id),
  }
}

// The performer agreed to hear about the subject that they saw, so a note that has been given
// another one stays sealed. Returns the note's id.
export mutation open(user: User, edit db: State, edit tx: Tx, seen: Seen<Offer>) -> Text {
  spec this_week = calendar.week_of(old tx.now, old db.time_zone)
  spec chosen = line.on_offer(old db, user.id, this_week)
    .first_where(((id, note)) => { note.offer_code(id) == seen.value.code })

  // Any envelope that's on offer can be opened.
  claim succeeds == (chosen is some((id, note)) and is_envelope_of(old db, seen.value, id, note))

  // That opens the note inside it, and no other.
  claim if succeeds {
    chosen?.0 == result
      and db.notes.row(result)?.opening?.week == this_week
      and db.notes.differs_only_at(old db.notes, result)
  }

  week = db.week_at(tx.now)
  (id, note) = access.note_on_offer(db, user, seen.value.code, week)
  seen.check_unchanged(envelope(db, id, note))
  db.notes.put(id, Note { ..note, opening: Opening { at: tx.now, week } })
  db.last_openings.put((user.id, note.writer_id), tx.new_id())
  id
}

// Without this, an offer that the performer doesn't want would hold up the line for good.
export mutation set_aside(user: User, edit db: State, now: Now, seen: Seen<Offer>) {
  (id, note) = access.note_on_offer(db, user, seen.value.code, db.week_at(now))
  seen.check_unchanged(envelope(db, id, note))
  db.notes.put(id, Note { ..note, is_set_aside: true })
}

export mutation bring_back(user: User, edit db: State) {
  spec before = db.notes
  for id in access.notes_set_aside(db, user) {
    // This opens nothing, so it can't use up anyone's allowance.
    invariant every key: Text {
      db.notes.row(key)?.opening == before.row(key)?.opening
        and db.notes.row(key)?.performer_id == before.row(key)?.performer_id
    }

    // Nor does it release an answer.
    invariant every key: Text {
      db.notes.row(key)?.held_answers == before.row(key)?.held_answers
        and db.notes.row(key)?.has_released_answer == before.row(key)?.has_released_answer
    }

    _ = db.notes.update(id, note => { note.is_set_aside = false })
  }
}
