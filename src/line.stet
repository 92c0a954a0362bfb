// Which of the notes that are waiting for a performer appear as offers. offer_rule.stet states
// the rule that this is proved to follow.
import ./calendar { Week }
import ./offer_rule
import ./state { Note, State }
import ./weeks

// Returns the notes that a performer can choose from, with their ids.
pub fn on_offer(db: State, performer_id: Str, week: Week) -> List<(Text, Note)> {
  claim offer_rule.holds(db, performer_id, week, result)

  // Whatever that rule says, nobody is offered a removed note, or someone else's, or two from one
  // writer.
  claim every offer in result {
    db.notes.row(offer.0) == offer.1
      and offer.1.performer_id == performer_id
      and offer.1.opening is none
      and offer.1.removal_reason is none
  }

  claim every i in 0..result.size {
    every j in 0..i { result[i].1.writer_id != result[j].1.writer_id }
  }

  waiting = line_for(db, performer_id)
  is_read_first = db.is_read_first(performer_id)
  turns = waiting.map(((id, note)) => Waiting {
    writer_id: note.writer_id,
    turn: turn_of(db, id, note),
    is_held: note.is_offer_held(is_read_first),
  })

  places_on_offer(turns, weeks.allowance_left(db, performer_id, week)).map(place => waiting[place])
}

// Returns the notes that are waiting for a performer, with their ids, in the order received.
fn line_for(db: State, performer_id: Str) -> List<(Text, Note)> {
  claim every (id, note) in result {
    db.notes.row(id) == note and offer_rule.waits_for(note, performer_id)
  }

  claim every id: Text {
    if db.notes.row(id) is some(note) and offer_rule.waits_for(note, performer_id) {
      any entry in result { entry.0 == id }
    }
  }

  claim every i in 0..result.size {
    every j in 0..i { result[j].0 < result[i].0 }
  }

  db.notes.all_with_key(it => it.waiting_for, performer_id).to_list()
}

// A note's turn dates from when it was received, or when its performer last opened one from its
// writer, whichever came later.
fn turn_of(db: State, id: Str, note: Note) -> Text {
  last_opening = db.last_openings.get((note.performer_id, note.writer_id)) else return id
  if last_opening > id { last_opening } else { id }
}

// ## Choosing from the line

// `turn` is the id of the event that the note's turn dates from.
data Waiting { writer_id: Text, turn: Text, is_held: Bool }

// `line` is in the order received. Returns the places in it of the notes to offer, of which there's
// `room` for only so many.
fn places_on_offer(line: [Waiting], room: Size) -> List<Size> {
  // Nobody faces more than they asked for, or two offers from one person.
  claim result.size <= room
  claim every a in result {
    every b in result { a == b or line[a].writer_id != line[b].writer_id }
  }

  // Each offer is its writer's oldest and isn't held, and they come in the order received.
  claim every place in result { is_writers_oldest(line, place) and not line[place].is_held }
  claim every i in 1..result.size { result[i - 1] < result[i] }

  // A writer is only left out if their oldest is held, or earlier turns have filled the room.
  claim every place in 0..line.size {
    if is_writers_oldest(line, place) and not line[place].is_held and not result.has(place) {
      result.size == room and every ahead in result { line[ahead].turn <= line[place].turn }
    }
  }

  var places = candidates(line).sorted_by(place => line[place].turn[..])
  places.truncate(room)
  places.sorted()
}

// Returns the place of each writer's oldest note, unless that one is held.
fn candidates(line: [Waiting]) -> List<Size> {
  claim every place in result { is_writers_oldest(line, place) and not line[place].is_held }
  claim every place in 0..line.size {
    if is_writers_oldest(line, place) and not line[place].is_held { result.has(place) }
  }

  claim every i in 0..result.size {
    every j in 0..i { result[j] < result[i] }
  }

  var places = List<Size>(), writers = Set<Text>()
  for place, note in line {
    invariant every writer_id: Text {
      writers.has(writer_id) == any done in 0..place { line[done].writer_id == writer_id }
    }

    if writers.add(note.writer_id) and not note.is_held { places.push(place) }
  }

  places
}

spec fn is_writers_oldest(line: [Waiting], place: Size) -> Bool {
  place < line.size
    and every earlier in 0..place { line[earlier].writer_id != line[place].writer_id }
}
