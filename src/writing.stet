// What a writer does with a note.
import calls { Edit, Seen }
import codec
import server/backend { After, Tx, User }
import server/private_rows { Private }
import ./access
import ./limits
import ./notes { Message }
import ./offer_rule
import ./state { Note, State }

// A note is accepted whatever the performer's allowance is, and waits its turn. Returns its id.
// A transaction can't draw a random number, so this returns `After`, and NewNote's `save` is the
// transaction.
export mutation offer(_: User, scene_id: Text, message: Message) -> After<NewNote, Text> {
  After(NewNote { scene_id, message, code: codec.hex(Random.bytes(9)) })
}

fn written_count(db: State, scene_id: Str, writer_id: Str) -> Int {
  spec written = db.notes.contents()
    .filter((_, note) => note.scene_id == scene_id and note.writer_id == writer_id)
  claim result == min(written.size(), 1 << 50)

  db.notes.count_by(it => it.scene_and_writer, (scene_id, writer_id))
}

data NewNote { scene_id: Text, message: Message, code: Text }

NewNote is backend.Change {
  fn save(self, user: User, edit db: State, edit tx: Tx) -> Text {
    // Anyone but its performer can offer up to 100 notes on a scene that isn't closed or down, and
    // each is saved as they wrote it.
    claim succeeds
      == (db.scenes.row(@scene_id) is some(it)
        and not it.is_closed
        and it.takedown_reason is none
        and it.performer_id != user.id
        and written_count(old db, @scene_id, user.id) < 100)
    claim if succeeds {
      db.notes.row(result) is some(it)
        and it.scene_id == @scene_id
        and it.subject == @message.subject
        and offer_rule.waits_for(it, it.performer_id)
        and db.note_words.row(result) == Private(user.id, @message.words)
    }

    scene = access.scene_to_note(db, user, @scene_id)
    if written_count(db, @scene_id, user.id) >= limits.notes_on_a_scene {
      fail limits.reached(limits.notes_on_a_scene, "notes on one scene")
    }

    note = Note {
      scene_id: @scene_id,
      performer_id: scene.performer_id,
      writer_id: user.id,
      subject: @message.subject,
      offered_at: tx.now,
      random_code: @code,
      is_by_facilitator: access.is_facilitator(user),
    }

    id = tx.new_id()
    db.notes.insert(id, note)
    db.note_words.insert(id, Private(user.id, @message.words))
    id
  }
}

// Returns a note that the user may still change, and what it says now.
fn look_up(db: State, user: User, id: Str) -> (Note, Message) {
  note = access.note_to_edit(db, user, id)
  words = access.note_words(db, user, id) else panic("a writer can read their own note")
  (note, Message { subject: note.subject, words })
}

export mutation revise(user: User, edit db: State, id: Text, change: Edit<Message>) -> Message {
  (note, saved) = look_up(db, user, id)
  message = change.over(saved)
  db.notes.put(id, Note {
    ..note,
    subject: message.subject,
    is_read_by_facilitator: false,
    is_by_facilitator: access.is_facilitator(user),
  })

  db.note_words.put(id, Private(user.id, message.words))
  message
}

export mutation take_back(user: User, edit db: State, id: Text, seen: Seen<Message>) {
  (_, saved) = look_up(db, user, id)
  seen.check_unchanged(saved)
  db.notes.remove(id)
  db.note_words.remove(id)
}
