// Whether anyone is there to check a performer's notes, so that the page promises only what's true.
import server/backend { User }
import server/http
import ./access
import ./state { database }

fn is_checked(performer_id: Str) -> Bool {
  database.members().list().items.any(member => access.can_check_notes(member, performer_id))
}

export query are_my_notes_checked(user: User) -> Bool { is_checked(user.id) }

export query is_scene_checked(request: http.Request, user: User, id: Text) -> Bool {
  is_checked(database.read(request, db => access.scene(db, user, id).performer_id))
}

// This works even if the note's scene is down.
export query is_note_checked(request: http.Request, user: User, id: Text) -> Bool {
  is_checked(database.read(request, db => access.readable_note(db, user, id).performer_id))
}
