// Which of the notes that are waiting for a performer appear as offers.

// `turn` is the id of the event that the note's turn dates from.
pub data Waiting { writer_id: Text, turn: Text, is_held: Bool }

// `line` is in the order received. Returns the places in it of the notes to offer, of which there's
// `room` for only so many.
pub fn places_on_offer(line: [Waiting], room: Size) -> List<Size> {
  // Nobody faces more than they asked for, or two offers from one person.
  claim result.size <= room
  claim every a in result {
    every b in result { a == b or line[a].writer_id != line[b].writer_id }
  }

  // Each offer is its writer's oldest and isn't held, and they come in the order received.
  claim every place in result { is_writers_oldest(line, place) and not line[place].is_held }
  claim every i in 1..result.size { result[i - 1] < result[i] }

  // A writer is only left out if their oldest is held, or earlier turns have filled the room.
  claim every place in 0..line.size {
    if is_writers_oldest(line, place) and not line[place].is_held and not result.has(place) {
      result.size == room and every ahead in result { line[ahead].turn <= line[place].turn }
    }
  }

  var places = candidates(line).sorted_by(place => line[place].turn[..])
  places.truncate(room)
  places.sorted()
}

// Returns the place of each writer's oldest note, unless that one is held.
fn candidates(line: [Waiting]) -> List<Size> {
  claim every place in result { is_writers_oldest(line, place) and not line[place].is_held }
  claim every place in 0..line.size {
    if is_writers_oldest(line, place) and not line[place].is_held { result.has(place) }
  }

  claim every i in 0..result.size {
    every j in 0..i { result[j] < result[i] }
  }

  var places = List<Size>(), writers = Set<Text>()
  for place, note in line {
    invariant every writer_id: Text {
      writers.has(writer_id) == any done in 0..place { line[done].writer_id == writer_id }
    }

    if writers.add(note.writer_id) and not note.is_held { places.push(place) }
  }

  places
}

spec fn is_writers_oldest(line: [Waiting], place: Size) -> Bool {
  place < line.size
    and every earlier in 0..place { line[earlier].writer_id != line[place].writer_id }
}
