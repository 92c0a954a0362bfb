// Each word is a writer's initial and a turn, with a star if the note is held.
fn offered(notes: Str, room: Size) -> List<Size> {
  line = notes.words()
    .list()
    .map(word => Waiting { writer_id: word[..1], turn: word[1..2], is_held: word.ends_with("*") })
  places_on_offer(line, room)
}

test offered {
  "", 3               => []
  "b1 c2", 0          => []
  "c1 c2 b3 c4 d5", 2 => [0, 2]
  "c1 c2 b3 c4 d5", 9 => [0, 2, 4]
  "c6 c6 b3 c6 d5", 1 => [2]
  "c6 c6 b3 c6 d5", 2 => [2, 4]
  "c4 c4 b3 c4 d5", 2 => [0, 2]
  "b1* b2 c3 d4", 2   => [2, 3]
  "b1 b2* c3* d4", 2  => [0, 3]
  "b1* c2*", 9        => []
}
