// What a writer does with a note.
import server/backend { Tx, User }
import server/private_rows { Private }
import ./access
import ./notes { Message }
import ./state { Note, State }

// A note is accepted whatever the performer's allowance is, and waits its turn. Returns its id.
export mutation offer(
  user: User,
  edit db: State,
  edit tx: Tx,
  scene_id: Text,
  message: Message,
) -> Text {
  scene = access.scene_to_note(db, user, scene_id)
  note = Note {
    scene_id,
    performer_id: scene.performer_id,
    writer_id: user.id,
    subject: message.subject,
    offered_at: tx.now,
  }

  id = tx.new_id()
  db.notes.insert(id, note)
  db.note_words.insert(id, Private(user.id, message.words))
  id
}
