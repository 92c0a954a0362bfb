// Which of the notes that are waiting for a performer appear as offers.

// `writers` has the writer of each waiting note, in the order received. Returns the places in that
// line of the notes to offer, of which there's `room` for only so many.
pub fn places_on_offer(writers: [Text], room: Size) -> List<Size> {
  // Nobody faces more than they asked for, or two offers from one person.
  claim result.size <= room
  claim every a in result {
    every b in result { a == b or writers[a] != writers[b] }
  }

  // Each offer is its writer's oldest, and they come in the order received.
  claim every place in result { is_writers_oldest(writers, place) }
  claim every i in 1..result.size { result[i - 1] < result[i] }

  // A writer is only left out if those ahead of them have filled the room.
  claim every place in 0..writers.size {
    if is_writers_oldest(writers, place) and not result.has(place) {
      result.size == room and every ahead in result { ahead < place }
    }
  }

  var places = List<Size>()
  for place, writer in writers {
    if places.size == room { break }
    if not writers[..place].has(writer) { places.push(place) }
  }

  places
}

spec fn is_writers_oldest(writers: [Text], place: Size) -> Bool {
  place < writers.size and every earlier in 0..place { writers[earlier] != writers[place] }
}

expect places_on_offer([], 3) == []
expect places_on_offer(["bo", "cy"], 0) == []
expect places_on_offer(["cy", "cy", "bo", "cy", "di"], 2) == [0, 2]
expect places_on_offer(["cy", "cy", "bo", "cy", "di"], 9) == [0, 2, 4]
