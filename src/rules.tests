// These tests break each rule on purpose. The mutations never do, so nothing else would notice if
// a rule were weakened or removed.
import server/saved_state
import ./roles { Role }
import ./state { Comment, Scene, SceneDetails }

const now = Moment.epoch()

// Ann has shared a scene.
fn workshop() -> State {
  var db = State {}
  db.scenes.insert("visit", scene_by("ann"))
  db
}

fn scene_by(performer_id: Str) -> Scene {
  Scene { performer_id, details: SceneDetails { title: "The Visit" }, shared_at: now }
}

// Returns whether the rules let `user_id` make this edit. Fay is the facilitator.
fn allows(before: State, user_id: Str, make_edit: fn(edit State)) -> Bool {
  role = if user_id == "fay" { Role.facilitator } else { Role.member }
  var after = copy before, tx = saved_state.fake_tx(user_id, now, role.rank())
  make_edit(edit after)
  saved_state.run_rules(before, after, edit tx)
  tx.broken_rule is none
}

test "only a facilitator sets someone else's name" {
  expect allows(workshop(), each("ann", "fay"), db => db.names.put("ann", "Ann"))
  expect not allows(workshop(), "bo", db => db.names.put("ann", "Ann"))
}

test "only its performer shares or changes a scene, and nobody deletes one" {
  closed = Scene { ..scene_by("ann"), is_closed: true }
  id = each("visit", "new")
  expect allows(workshop(), "ann", db => db.scenes.put(id, closed))
  expect not allows(workshop(), each("bo", "fay"), db => db.scenes.put(id, closed))
  expect not allows(workshop(), "bo", db => db.scenes.put("visit", scene_by("bo")))
  expect not allows(workshop(), "ann", db => db.scenes.remove("visit"))
}

test "a comment is its writer's, though a facilitator may delete it" {
  comment = Comment { writer_id: "bo", words: "The empty chair.", written_at: now }
  reworded = Comment { ..comment, words: "Dull." }
  var before = workshop()
  before.comments.insert(("visit", "1"), comment)
  expect allows(before, "bo", db => db.comments.put(("visit", "2"), comment))
  expect not allows(before, "fay", db => db.comments.put(("visit", each("1", "2")), reworded))
  expect allows(before, each("bo", "fay"), db => db.comments.remove(("visit", "1")))
  expect not allows(before, "ann", db => db.comments.remove(("visit", "1")))
}

test "only a performer says how many notes they can take" {
  week = workshop().week_at(now)
  expect allows(workshop(), "ann", db => db.allowances.put(("ann", week), 9))
  expect not allows(workshop(), each("bo", "fay"), db => db.allowances.put(("ann", week), 9))
}

test "only a facilitator sets the time zone" {
  expect allows(workshop(), "fay", db => { db.time_zone = "Asia/Tokyo" })
  expect not allows(workshop(), "ann", db => { db.time_zone = "Asia/Tokyo" })
}
