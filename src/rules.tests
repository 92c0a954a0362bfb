// These tests break each rule on purpose. The mutations never do, so nothing else would notice if
// a rule were weakened or removed.
import server/private_rows { Private }
import server/saved_state
import ./roles { Role }
import ./rows { add_note, now, scene_by, with_scene }
import ./state { Comment, Note, Opening, Reply, Scene, SceneDetails, UserName, Words }

// Ann has shared a scene, and Bo has offered her note 1.
fn workshop() -> State {
  var db = with_scene()
  add_note(edit db, "1", "bo")
  db
}

fn workshop_after(make_edit: fn(edit State)) -> State {
  var db = workshop()
  make_edit(edit db)
  db
}

// The opening's id comes just after the newest note's.
fn unseal(edit db: State, id: Str) {
  note = db.notes.get(id) else panic("no such note")
  db.notes.put(id, Note { ..note, opening: Opening { at: now, week: db.week_at(now) } })
  newest = db.notes.all().reversed().keys()[0]
  db.last_openings.put((note.performer_id, note.writer_id), "{newest}.{id}")
}

fn remove(edit db: State, id: Str) {
  _ = db.notes.update(id, note => { note.removal_reason = "Unkind." })
}

// Returns whether the rules let `user_id` make this edit. Fay is the facilitator.
fn allows(before: State, user_id: Str, make_edit: fn(edit State), at: Moment = now) -> Bool {
  role = if user_id == "fay" { Role.facilitator } else { Role.member }
  var after = copy before, tx = saved_state.fake_tx(user_id, at, role.rank())
  make_edit(edit after)
  saved_state.run_rules(before, after, edit tx)
  tx.broken_rule is none
}

test "only a facilitator gives, changes or removes a name, even someone's own" {
  user_id = each("ann", "bo", "fay")
  named = workshop_after(db => db.names.put("ann", "Ann"))
  expect allows(workshop(), user_id, db => db.names.put("ann", "Ann")) == (user_id == "fay")
  expect allows(named, user_id, db => db.names.put("ann", "Bo")) == (user_id == "fay")
  expect allows(named, user_id, db => db.names.remove("ann")) == (user_id == "fay")
}

test "some names that look alike count as different" {
  (taken, alike): (UserName, UserName) = each(
    ("Jo B", "Jo  B"),
    ("Ann", "Ann\u{200b}"),
    ("Zoe", "Zoë"),
    ("Ann", "\u{410}nn"),
    ("Işık", "IŞIK"),
    ("İpek", "ipek"),
  )
  before = workshop_after(db => db.names.put("first", taken))
  expect allows(before, "fay", db => db.names.put("second", alike))
}

test "nobody is given a name that someone else has, but those who share one keep it" {
  var before = workshop_after(db => db.names.put("zoe", "Zoë"))
  before.names.put("bo", "Bo")
  for same in ["Zoë", " zoë ", "ZOË", "Zoe\u{308}", "Zoë\u{a0}"] {
    name = UserName.of(same) else panic("that's a name")
    expect not allows(before, "fay", db => db.names.put(each("bo", "new"), name))
    expect allows(before, "fay", db => db.names.put("zoe", name))
  }

  expect allows(before, "fay", db => db.names.put("bo", "Zoë B"))
  before.names.put("bo", "Zoë")
  expect allows(before, "fay", db => db.names.put(each("bo", "new"), "Cy"))
  expect allows(before, "fay", db => db.names.put("bo", "zoë"))
  expect not allows(before, "fay", db => db.names.put("new", "Zoë"))
}

test "only its performer shares or changes a scene, and nobody deletes one" {
  closed = Scene { ..scene_by("ann"), is_closed: true }
  id = each("visit", "new")
  expect allows(workshop(), "ann", db => db.scenes.put(id, closed))
  expect not allows(workshop(), each("bo", "fay"), db => db.scenes.put(id, closed))
  expect not allows(workshop(), "bo", db => db.scenes.put("visit", scene_by("bo")))
  expect not allows(workshop(), "ann", db => db.scenes.remove("visit"))
}

test "a comment is its writer's, though a facilitator may delete it" {
  comment = Comment { writer_id: "bo", words: "The empty chair.", written_at: now }
  reworded = Comment { ..comment, words: "Dull." }
  var before = workshop()
  before.comments.insert(("visit", "1"), comment)
  expect allows(before, "bo", db => db.comments.put(("visit", "2"), comment))
  expect not allows(before, "bo", db => db.comments.put(("visit", "1"), Comment {
    ..comment,
    writer_id: "cy",
  }))

  expect not allows(before, "cy", db => db.comments.put(("visit", "1"), Comment {
    ..comment,
    writer_id: "cy",
  }))

  expect not allows(before, "fay", db => db.comments.put(("visit", each("1", "2")), reworded))
  expect allows(before, each("bo", "fay"), db => db.comments.remove(("visit", "1")))
  expect not allows(before, "ann", db => db.comments.remove(("visit", "1")))
}

fn close(edit db: State) {
  db.scenes.put("visit", Scene { ..scene_by("ann"), is_closed: true })
}

fn set_takedown(edit db: State, reason: Text?) {
  _ = db.scenes.update("visit", scene => { scene.takedown_reason = reason })
}

test "only a facilitator takes down or puts back a scene, and never their own" {
  (performer_id, user_id) = (each("ann", "fay"), each("ann", "bo", "fay"))
  is_allowed = user_id == "fay" and performer_id != "fay"
  var before = workshop_after(db => db.scenes.put("visit", scene_by(performer_id)))
  expect allows(before, user_id, db => set_takedown(edit db, "Unkind.")) == is_allowed
  set_takedown(edit before, "Unkind.")
  expect allows(before, user_id, db => set_takedown(edit db, none)) == is_allowed
  expect allows(before, user_id, db => set_takedown(edit db, "A slip.")) == is_allowed
}

test "a scene doesn't change while it's down, or as it's put back" {
  (performer_id, user_id) = (each("ann", "fay"), each("ann", "fay"))
  reason: Text? = each(none, some("Unkind."))
  was = Scene { ..scene_by(performer_id), takedown_reason: "Unkind." }
  before = workshop_after(db => db.scenes.put("visit", was))
  for changed in [
    Scene { ..was, is_closed: true },
    Scene { ..was, details: SceneDetails { title: "Sorry" } },
  ] {
    expect not allows(before, user_id, db => {
      db.scenes.put("visit", Scene { ..changed, takedown_reason: reason })
    })
  }
}

test "a scene that's closed or down takes no new comments or notes" {
  is_down = each(false, true)
  closed =
    workshop_after(db => if is_down { set_takedown(edit db, "Unkind.") } else { close(edit db) })
  for writer_id in ["ann", "bo", "fay"] {
    comment = Comment { writer_id, words: "The empty chair.", written_at: now }
    expect allows(workshop(), writer_id, db => db.comments.put(("visit", "1"), comment))
    expect not allows(closed, writer_id, db => db.comments.put(("visit", "1"), comment))
    expect not allows(workshop(), writer_id, db => db.comments.put(("missing", "1"), comment))
  }

  for writer_id in ["bo", "fay"] {
    expect allows(workshop(), writer_id, db => add_note(edit db, "2", writer_id))
    expect not allows(closed, writer_id, db => add_note(edit db, "2", writer_id))
  }
}

test "closing a scene or taking it down doesn't freeze what's already there" {
  var closed = busy_workshop()
  closed.comments.put(("visit", "1"), Comment { writer_id: "bo", words: "Dull.", written_at: now })
  if each(false, true) { set_takedown(edit closed, "Unkind.") } else { close(edit closed) }
  expect allows(closed, "ann", db => unseal(edit db, "1"))
  expect allows(closed, "fay", db => remove(edit db, "1"))
  expect allows(closed, "fay", db => db.comments.remove(("visit", "1")))
  for how in Tampering.all { expect allows(closed, "bo", db => tamper(edit db, how)) }
}

type Addition = scene | comment | note | reply

// Adds one more for Cy, or for Ann if it's a reply.
fn add_another(edit db: State, addition: Addition, number: Int) {
  id = "2{number.zero_pad(3)}"
  comment = Comment { writer_id: "cy", words: "The empty chair.", written_at: now }
  match addition {
    :scene => db.scenes.put(id, scene_by("cy"))
    :comment => db.comments.put(("visit", id), comment)
    :note => add_note(edit db, id, "cy")
    :reply => reply(edit db, "ann")
  }
}

test "nobody adds more scenes, comments, notes or replies than the limits allow" {
  (addition, limit) = each((Addition.scene, 20), (:comment, 200), (:note, 100), (:reply, 50))
  user_id = if addition is :reply { "ann" } else { "cy" }
  var before = workshop_after(db => unseal(edit db, "1"))
  for number in 1..=limit + 1 {
    is_allowed = allows(before, user_id, db => add_another(edit db, addition, number))
    expect is_allowed == (number <= limit)
    add_another(edit before, addition, number)
  }
}

test "only a performer says how many notes they can take" {
  week = workshop().week_at(now)
  expect allows(workshop(), "ann", db => db.allowances.put(("ann", week), 9))
  expect not allows(workshop(), each("bo", "fay"), db => db.allowances.put(("ann", week), 9))
}

test "only a performer says whether their notes are read first" {
  user_id = each("ann", "bo", "fay")
  before = workshop_after(db => db.read_first.put("ann", true))
  expect allows(workshop(), user_id, db => db.read_first.put("ann", true)) == (user_id == "ann")
  expect allows(before, user_id, db => db.read_first.put("ann", false)) == (user_id == "ann")
  expect allows(before, user_id, db => db.read_first.remove("ann")) == (user_id == "ann")
}

test "only a facilitator sets the time zone" {
  expect allows(workshop(), "fay", db => { db.time_zone = "Asia/Tokyo" })
  expect not allows(workshop(), "ann", db => { db.time_zone = "Asia/Tokyo" })
}

test "once anyone has chosen an allowance, only time changes the week" {
  (sunday_night, monday_morning) = (now + 95h, now + 97h)
  for (at, zone) in [(sunday_night, "Asia/Tokyo"), (monday_morning, "America/Denver")] {
    expect not allows(busy_workshop(), "fay", db => { db.time_zone = zone }, at: at)
    expect allows(workshop(), "fay", db => { db.time_zone = zone }, at: at)
    expect allows(busy_workshop(), "fay", db => { db.time_zone = zone }, at: at + 24h)
  }
}

test "a note is from its writer, to the performer of someone else's scene" {
  expect allows(workshop(), "cy", db => add_note(edit db, "2", "cy"))
  expect not allows(workshop(), "fay", db => add_note(edit db, "2", "cy"))
  expect not allows(workshop(), "ann", db => add_note(edit db, "2", "ann"))
  expect not allows(
    workshop(),
    "bo",
    db => add_note(edit db, each("1", "2"), "bo", performer_id: "cy"),
  )
  expect not allows(workshop(), "bo", db => add_note(edit db, "1", "cy"))
}

test "a note stays with its scene and its writer" {
  before = workshop_after(db => db.scenes.put("bus", scene_by("ann")))
  expect not allows(before, "bo", db => {
    _ = db.notes.update("1", note => { note.scene_id = "bus" })
  })

  expect not allows(before, each("bo", "cy"), db => {
    _ = db.notes.update("1", note => { note.writer_id = "cy" })
  })
}

test "a new note goes to the back of the line" {
  expect allows(busy_workshop(), "cy", db => add_note(edit db, "5", "cy"))
  expect not allows(busy_workshop(), "cy", db => add_note(edit db, each("0", "35"), "cy"))

  var before = busy_workshop()
  unseal(edit before, "1")
  expect allows(before, "cy", db => add_note(edit db, "4.2", "cy"))
  expect not allows(before, "cy", db => add_note(edit db, "4.0", "cy"))
}

test "a note and its writer's words are saved and deleted together" {
  expect not allows(workshop(), "bo", db => db.notes.remove("1"))
  expect not allows(workshop(), "bo", db => db.note_words.remove("1"))
  expect not allows(workshop(), "bo", db => db.note_words.put("1", Private<Words>("cy", "Dull.")))
  expect not allows(workshop(), "bo", db => {
    add_note(edit db, "2", "bo")
    db.note_words.remove("2")
  })
}

type Tampering = reword | relabel | take_back

fn tamper(edit db: State, how: Tampering) {
  match how {
    :reword => db.note_words.put("1", Private<Words>("bo", "Speed up."))
    :relabel => _ = db.notes.update("1", note => { note.subject = :voice })
    :take_back => {
      db.notes.remove("1")
      db.note_words.remove("1")
    }
  }
}

test "only its writer edits a note or takes it back, until it's opened or removed" {
  for how in Tampering.all {
    expect allows(workshop(), "bo", db => tamper(edit db, how))
    expect not allows(workshop(), "ann", db => tamper(edit db, how))
    expect not allows(workshop(), "fay", db => tamper(edit db, how))
    expect not allows(workshop_after(db => unseal(edit db, "1")), "bo", db => tamper(edit db, how))
    expect not allows(workshop_after(db => remove(edit db, "1")), "bo", db => tamper(edit db, how))
  }
}

test "an opened note is never sealed again" {
  opened = workshop_after(db => unseal(edit db, "1"))
  expect not allows(opened, each("ann", "bo", "fay"), db => add_note(edit db, "1", "bo"))
}

// Ann can take two notes. Bo has offered 1 and 2, Cy 3, and Di 4.
fn busy_workshop() -> State {
  workshop_after(db => {
    db.allowances.put(("ann", db.week_at(now)), 2)
    add_note(edit db, "2", "bo")
    add_note(edit db, "3", "cy")
    add_note(edit db, "4", "di")
  })
}

test "only the performer opens a note, and only one that's on offer" {
  expect allows(busy_workshop(), "ann", db => unseal(edit db, each("1", "3")))
  expect not allows(busy_workshop(), "ann", db => unseal(edit db, each("2", "4")))
  expect not allows(busy_workshop(), each("bo", "fay"), db => unseal(edit db, "1"))
  expect not allows(workshop(), "ann", db => unseal(edit db, "1"))
}

test "a note isn't opened from the start, or while it's set aside, or against another week" {
  var before = busy_workshop()
  expect not allows(before, "cy", db => {
    add_note(edit db, "5", "cy")
    unseal(edit db, "5")
  })

  next_week = before.week_at(now + 168h)
  before.allowances.put(("ann", next_week), 9)
  expect not allows(before, "ann", db => {
    unseal(edit db, "1")
    _ = db.notes.update("1", note => { note.opening = Opening { at: now, week: next_week } })
  })

  _ = before.notes.update("1", note => { note.is_set_aside = true })
  expect not allows(before, "ann", db => unseal(edit db, "1"))
  expect allows(before, "ann", db => unseal(edit db, "2"))
}

test "an opening sends its writer to the back of the line, and nothing else moves a turn" {
  var before = busy_workshop()
  before.last_openings.put(("ann", "di"), "6")
  before.allowances.put(("ann", before.week_at(now)), 9)
  turn = each("2", "5", "7")
  is_allowed = allows(before, "ann", db => {
    unseal(edit db, "1")
    db.last_openings.put(("ann", "bo"), turn)
  })

  expect is_allowed == (turn == "7")
  expect not allows(busy_workshop(), "ann", db => {
    unseal(edit db, "1")
    db.last_openings.remove(("ann", "bo"))
  })

  for user_id in ["ann", "di", "fay"] {
    expect not allows(before, user_id, db => db.last_openings.put(("ann", "cy"), "7"))
    expect not allows(before, user_id, db => db.last_openings.remove(("ann", "di")))
  }
}

test "opening one offer never makes another disappear" {
  allowance = each(1, 2)
  is_allowed = allows(busy_workshop(), "ann", db => {
    unseal(edit db, "1")
    db.allowances.put(("ann", db.week_at(now)), allowance)
  })

  expect is_allowed == (allowance == 2)
}

test "nobody opens more notes in a week than they said they could take" {
  allowance = each(1, 2)
  is_allowed = allows(busy_workshop(), "ann", db => {
    db.allowances.put(("ann", db.week_at(now)), allowance)
    unseal(edit db, "1")
    unseal(edit db, "3")
  })

  expect is_allowed == (allowance == 2)
}

test "only the performer sets a note aside" {
  user_id = each("ann", "bo", "fay")
  is_allowed = allows(workshop(), user_id, db => {
    _ = db.notes.update("1", note => { note.is_set_aside = true })
  })

  expect is_allowed == (user_id == "ann")
}

fn reply(edit db: State, sender_id: Str, leaves_welcome: Bool = false) {
  row = Private(sender_id, Reply { words: "Thanks.", sent_at: now })
  db.replies.put(("1", db.replies.size()), row)
  _ = db.notes.update("1", note => { note.is_answer_welcome = leaves_welcome })
}

test "a writer replies only when the performer has asked them to" {
  expect not allows(workshop(), "ann", db => reply(edit db, "ann"))
  var before = workshop_after(db => unseal(edit db, "1"))
  expect allows(before, "ann", db => reply(edit db, "ann"))
  expect not allows(before, "ann", db => reply(edit db, "bo"))
  expect not allows(before, "bo", db => reply(edit db, "bo"))
  expect not allows(before, "bo", db => {
    _ = db.notes.update("1", note => { note.is_answer_welcome = true })
  })

  reply(edit before, "ann", leaves_welcome: true)
  expect allows(before, "bo", db => reply(edit db, "bo"))
  expect not allows(before, "bo", db => reply(edit db, "bo", leaves_welcome: true))
  expect not allows(before, "bo", db => {
    for _ in 0..2 { reply(edit db, "bo") }
  })

  expect not allows(before, "cy", db => reply(edit db, "cy"))
}

test "a reply is never changed or deleted, and a removed note takes no more" {
  var before = workshop_after(db => unseal(edit db, "1"))
  reply(edit before, "ann", leaves_welcome: true)
  reworded = Private("ann", Reply { words: "No thanks.", sent_at: now })
  expect not allows(before, "ann", db => db.replies.put(("1", 0), reworded))
  expect not allows(before, "ann", db => db.replies.remove(("1", 0)))
  remove(edit before, "1")
  for sender_id in ["ann", "bo"] {
    expect not allows(before, sender_id, db => reply(edit db, sender_id))
  }
}

test "a facilitator doesn't remove a note on their own scene, or put one back" {
  var before = with_scene("fay")
  add_note(edit before, "1", "bo", performer_id: "fay")
  expect not allows(before, "fay", db => remove(edit db, "1"))
  remove(edit before, "1")
  expect not allows(before, "fay", db => add_note(edit db, "1", "bo", performer_id: "fay"))
}

test "only a facilitator removes a note or puts it back, and a removed one isn't opened" {
  user_id = each("ann", "bo", "fay")
  var before = busy_workshop()
  expect allows(before, user_id, db => remove(edit db, "1")) == (user_id == "fay")
  remove(edit before, "1")
  expect allows(before, user_id, db => add_note(edit db, "1", "bo")) == (user_id == "fay")
  expect not allows(before, user_id, db => unseal(edit db, "1"))
}

fn mark_read(edit db: State) {
  _ = db.notes.update("1", note => { note.is_read_by_facilitator = true })
}

test "only a facilitator marks a note as read, and new words undo that" {
  expect allows(workshop(), "fay", db => mark_read(edit db))
  expect not allows(workshop(), "bo", db => mark_read(edit db))
  var before = workshop_after(db => mark_read(edit db))
  expect not allows(before, "bo", db => tamper(edit db, each(:reword, :relabel)))
  unseal(edit before, "1")
  expect not allows(before, "ann", db => reply(edit db, "ann"))
}

test "nobody puts back their own note, rewords why it was removed, or marks it as read" {
  (writer_id, performer_id) = each(("bo", "ann"), ("fay", "ann"), ("bo", "fay"))
  is_someone_elses = writer_id != "fay" and performer_id != "fay"
  var before = workshop_after(db => add_note(edit db, "1", writer_id, performer_id: performer_id))
  expect allows(before, "fay", db => mark_read(edit db)) == is_someone_elses
  expect allows(before, "fay", db => remove(edit db, "1")) == (performer_id != "fay")

  remove(edit before, "1")
  reason: Text? = each(none, some("A slip."))
  is_allowed = allows(before, "fay", db => {
    _ = db.notes.update("1", note => { note.removal_reason = reason })
  })

  expect is_allowed == is_someone_elses
}

test "while the switch is on, a member's note isn't opened or set aside until it's been read" {
  (is_on, is_read, writer_id) = (each(false, true), each(false, true), each("bo", "fay"))
  var before = workshop_after(db => add_note(edit db, "1", writer_id))
  before.allowances.put(("ann", before.week_at(now)), 1)
  before.read_first.put("ann", is_on)
  if is_read { mark_read(edit before) }
  is_allowed = not is_on or is_read or writer_id == "fay"
  expect allows(before, "ann", db => unseal(edit db, "1")) == is_allowed
  expect allows(before, "ann", db => {
    _ = db.notes.update("1", note => { note.is_set_aside = true })
  }) == is_allowed
}

fn set_role_of_note(edit db: State, id: Str, is_by_facilitator: Bool) {
  _ = db.notes.update(id, note => { note.is_by_facilitator = is_by_facilitator })
}

test "a note is a facilitator's only if its writer was one when they last wrote or edited it" {
  expect not allows(
    workshop(),
    each("ann", "bo", "fay"),
    db => set_role_of_note(edit db, "1", true),
  )
  for writer_id in ["cy", "fay"] {
    expect not allows(workshop(), writer_id, db => {
      add_note(edit db, "2", writer_id)
      set_role_of_note(edit db, "2", writer_id != "fay")
    })
  }

  since_demoted = workshop_after(db => set_role_of_note(edit db, "1", true))
  for how in [Tampering.reword, :relabel] {
    expect not allows(since_demoted, "bo", db => tamper(edit db, how))
    expect allows(since_demoted, "bo", db => {
      tamper(edit db, how)
      set_role_of_note(edit db, "1", false)
    })
  }
}

// Ann has opened note 1, and her reply 0 asks for an answer.
fn asked_for_answer(writer_id: Str, is_switch_on: Bool) -> State {
  workshop_after(db => {
    add_note(edit db, "1", writer_id)
    unseal(edit db, "1")
    reply(edit db, "ann", leaves_welcome: true)
    db.read_first.put("ann", is_switch_on)
  })
}

fn hold(edit db: State, numbers: [Int]) {
  _ = db.notes.update("1", note => { note.held_answers = numbers })
}

test "a member's answer is held if it's sent while the switch is on, and no other reply ever is" {
  (is_on, is_held) = (each(false, true), each(false, true))
  for (writer_id, sender_id) in [("bo", "bo"), ("bo", "ann"), ("fay", "fay")] {
    var before = asked_for_answer(writer_id, is_on)
    is_allowed = allows(before, sender_id, db => {
      reply(edit db, sender_id)
      if is_held { hold(edit db, [1]) }
    })

    expect is_allowed == (is_held == (is_on and sender_id == "bo"))
    reply(edit before, sender_id)
    for number in 0..=2 {
      expect not allows(before, sender_id, db => hold(edit db, [number]))
    }
  }
}

fn announce(edit db: State, is_announced: Bool) {
  _ = db.notes.update("1", note => { note.has_released_answer = is_announced })
}

fn release(edit db: State) {
  hold(edit db, [])
  announce(edit db, true)
}

test "answers are released just when their note is marked as read, or the switch is turned off" {
  var before = asked_for_answer("bo", true)
  reply(edit before, "bo")
  hold(edit before, [1])
  for user_id in ["ann", "bo", "fay"] { expect not allows(before, user_id, db => release(edit db)) }

  is_released = each(false, true)
  expect is_released == allows(before, "fay", db => {
    mark_read(edit db)
    if is_released { release(edit db) }
  })

  expect is_released == allows(before, "ann", db => {
    db.read_first.put("ann", false)
    if is_released { release(edit db) }
  })
}

test "a released answer is announced until its performer next replies" {
  is_announced = each(false, true)
  var before = asked_for_answer("bo", true)
  reply(edit before, "bo")
  hold(edit before, [1])
  reply(edit before, "ann", leaves_welcome: true)
  expect not allows(before, each("ann", "bo", "fay"), db => announce(edit db, true))
  expect is_announced == allows(before, "ann", db => {
    db.read_first.put("ann", false)
    hold(edit db, [])
    announce(edit db, is_announced)
  })

  before.read_first.put("ann", false)
  release(edit before)
  expect not allows(before, "ann", db => announce(edit db, false))
  for sender_id in ["ann", "bo"] {
    expect (is_announced == (sender_id == "bo")) == allows(before, sender_id, db => {
      reply(edit db, sender_id)
      announce(edit db, is_announced)
    })
  }
}
