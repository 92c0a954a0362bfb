// The rules that every change has to follow, which `State.rules` applies. Each compares the saved
// data before a change with the data after it.
import ./state { State }

pub fn only_own_name(before: State, after: State, user_id: Str) -> Bool {
  after.names.all_changes(before.names, (id, _, _) => id == user_id)
}

// A scene is never deleted, since other people's words hang from it.
pub fn only_own_scenes(before: State, after: State, user_id: Str) -> Bool {
  after.scenes.all_changes(before.scenes, (_, old_scene, new_scene) => {
    new_scene?.performer_id == user_id and (old_scene is none or old_scene?.performer_id == user_id)
  })
}

pub fn only_own_comments(before: State, after: State, user_id: Str, is_facilitator: Bool) -> Bool {
  after.comments.all_changes(before.comments, (_, old_comment, new_comment) => {
    match (old_comment, new_comment) {
      (none, some(added)) => added.writer_id == user_id
      (some(deleted), none) => deleted.writer_id == user_id or is_facilitator
      else => old_comment?.writer_id == user_id and new_comment?.writer_id == user_id
    }
  })
}

pub fn only_own_allowance(before: State, after: State, user_id: Str) -> Bool {
  after.allowances.all_changes(before.allowances, (key, _, _) => key.0 == user_id)
}
