// Saved rows that are built by hand, for the tests that need no server.
import server/private_rows { Private }
import ./state { Note, Scene, SceneDetails, State, Words }

pub const now = Moment.epoch()

pub fn scene_by(performer_id: Str) -> Scene {
  Scene { performer_id, details: SceneDetails { title: "The Visit" }, shared_at: now }
}

// The only row is one scene, whose id is "visit".
pub fn with_scene(performer_id: Str = "ann") -> State {
  var db = State {}
  db.scenes.insert("visit", scene_by(performer_id))
  db
}

// Adds a sealed note on that scene, with no code. Fay is the facilitator.
pub fn add_note(edit db: State, id: Str, writer_id: Str, performer_id: Str = "ann") {
  note = Note { scene_id: "visit", performer_id, writer_id, subject: :pacing, offered_at: now }
  db.notes.put(id, Note { ..note, is_by_facilitator: writer_id == "fay" })
  db.note_words.put(id, Private<Words>(writer_id, "Slow down."))
}
