// A scene's open thread: what stayed with people, and what the performer says back.
import server/backend { Tx, User }
import ./access
import ./account
import ./limits
import ./state { Comment, State }

pub type Words = state.Words

pub data ShownComment {
  key id: Text,
  writer: Text,
  words: Text,
  written_at: Moment,
  is_by_performer: Bool,
  may_delete: Bool,
}

// Gives the oldest comments first.
export query list(user: User, db: State, scene_id: Text) -> List<ShownComment> {
  claim succeeds == access.scene_is_for(db, user, scene_id)

  scene = access.scene(db, user, scene_id)
  db.comments.all().under(scene_id).map(row => {
    comment = row.value()
    ShownComment {
      id: row.key().1,
      writer: account.name_of(db, comment.writer_id),
      words: comment.words,
      written_at: comment.written_at,
      is_by_performer: comment.writer_id == scene.performer_id,
      may_delete: access.may_delete_comment(user, comment),
    }
  })
}

export mutation add(user: User, edit db: State, edit tx: Tx, scene_id: Text, words: Words) {
  _ = access.scene_to_write_about(db, user, scene_id)
  posted = db.comments.count_by(it => it.scene_and_writer, (scene_id, user.id))
  if posted >= limits.comments_on_a_scene {
    fail limits.reached(limits.comments_on_a_scene, "comments on one scene")
  }

  comment = Comment { writer_id: user.id, words, written_at: tx.now }
  db.comments.insert((scene_id, tx.new_id()), comment)
}

export mutation delete(user: User, edit db: State, scene_id: Text, id: Text) {
  access.check_may_delete_comment(db, user, scene_id, id)
  db.comments.remove((scene_id, id))
}
