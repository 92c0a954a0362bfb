// What the page sends with a facilitator's decision about a note.
import ../../src/moderation { Reading, Standing }
import ../../src/notes { ShownNote }

pub fn standing_of(note: ShownNote) -> Standing {
  reading = Reading { id: note.id, message: note.message, reply_count: note.replies.size }
  Standing { reading, status: note.status }
}
