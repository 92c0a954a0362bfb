// The people and the steps that the tests of notes share.
import calls { Edit, Seen }
import test_tabs { BrowserTab, css }
import server/scenarios { TestClient, stored_rows }
import ./account { facilitator, joined, signed_in }
import ./holding
import ./moderation { Reading, Standing }
import ./notes { Message, Subject }
import ./offers { Offer }
import ./people { invited }
import ./replies
import ./roles { Role }
import ./scenes { share_scene }
import ./takedowns { SceneStanding }
import ./weeks { Allowance }
import ./writing

// Ann has shared `scene`, Bo and Cy have watched it, and Fay is the facilitator.
pub data Cast { ann: TestClient, bo: TestClient, cy: TestClient, fay: TestClient, scene: Text }

// The allowance and the switch are Ann's. Unless they're given, she has never touched either.
pub fn gather(
  anns_role: Role = :member,
  allowance: Allowance? = none,
  is_switch_on: Bool = false,
) -> Cast {
  (ann, _) = invited("Ann", anns_role)
  scene = share_scene(ann, "The Visit")
  if allowance is some(count) { allow(ann, count) }
  if is_switch_on { set_switch(ann, true) }
  Cast { ann, bo: joined("Bo"), cy: joined("Cy"), fay: facilitator(), scene }
}

// A session ends after 30 days.
pub fn Cast.sign_in_again(edit self) {
  (@ann, @bo, @cy, @fay) = (signed_in("Ann"), signed_in("Bo"), signed_in("Cy"), facilitator())
}

// Returns the note's id.
pub fn give_note(
  writer: TestClient,
  scene: Str,
  subject: Subject,
  words: Str = "Slow down.",
) -> Text {
  writer.send(Server.writing.offer(scene, Message { subject, words }))
}

// Reads a note's code from the disk, so that a test can ask for one that was never on offer.
pub fn code_of(id: Str) -> Text {
  row = stored_rows("notes").first_where(it => it.key == id) else panic("no such note")
  rest = row.value.cut_text(`"random_code":"`).1 else panic("that note has no code")
  rest.cut('"').0
}

pub fn words_seen_by(reader: TestClient, scene: Str) -> List<Text> {
  reader.send(Server.notes.on_scene(scene)).map(note => Text(note.message.words))
}

pub fn allow(performer: TestClient, count: Allowance) {
  performer.send(Server.weeks.set_allowance(count))
}

pub fn set_switch(performer: TestClient, is_on: Bool) {
  performer.send(Server.holding.set_read_first(is_on))
}

pub fn subjects_offered(performer: TestClient) -> List<Subject> {
  performer.send(Server.offers.my_week()).offers.map(offer => offer.subject)
}

pub fn open_first(performer: TestClient) {
  _ = performer.send(Server.offers.open(first_offer(performer)))
}

// Confirms if the note is held, as its page would have them do.
pub fn mark(staff: TestClient, id: Str) {
  if staff.send(Server.notes.one(id)).is_held {
    staff.send(Server.moderation.release(as_it_stands(staff, id)))
  } else {
    staff.send(Server.moderation.mark_read(as_read(staff, id)))
  }
}

pub fn remove_note(staff: TestClient, id: Str, reason: Str = "Unkind.") {
  staff.send(Server.moderation.remove(as_it_stands(staff, id), reason))
}

pub fn put_back_note(staff: TestClient, id: Str) {
  staff.send(Server.moderation.restore(as_it_stands(staff, id)))
}

pub fn take_back_note(writer: TestClient, id: Str) {
  writer.send(Server.writing.take_back(id, as_written(writer, id)))
}

pub fn take_down_scene(staff: TestClient, scene_id: Str) {
  staff.send(Server.takedowns.take_down(as_shown(staff, scene_id), "Unkind title"))
}

pub fn put_back_scene(staff: TestClient, scene_id: Str) {
  staff.send(Server.takedowns.put_back(as_shown(staff, scene_id)))
}

// Changes a note's words, but not its subject.
pub fn reword(writer: TestClient, id: Str, words: Str) {
  was = as_written(writer, id).value
  _ = writer.send(Server.writing.revise(id, Edit.of(was, Message { ..was, words })))
}

pub fn send_reply(sender: TestClient, id: Str, words: Str, asks_for_answer: Bool = false) {
  sender.send(Server.replies.send(id, words, asks_for_answer))
}

pub fn replies_seen_by(reader: TestClient, id: Str) -> List<Text> {
  reader.send(Server.notes.one(id)).replies.map(reply => reply.words)
}

// Bo offers Pacing, Fay marks it, and Ann opens it and asks for an answer. Returns the note's id.
pub fn Cast.ask_which_part(self) -> Text {
  id = give_note(@bo, @scene, :pacing)
  mark(@fay, id)
  allow(@ann, 1)
  open_first(@ann)
  send_reply(@ann, id, "Which part?", asks_for_answer: true)
  id
}

// Reads the subjects of the notes on a page, as in "Pacing (held)" and "Voice".
pub fn subjects_on(tab: BrowserTab) -> List<Text> {
  (subjects, badges) = (tab.texts(css(".note h3")), tab.texts(css(".note .badges")))
  List.filled_by(
    subjects.size,
    i => subjects[i] + if badges[i].contains("Held") { " (held)" } else { "" },
  )
}

// Reads them in a tab of its own.
pub fn subjects_at(reader: TestClient, address: Str) -> List<Text> {
  tab = reader.open_tab(address)
  subjects = subjects_on(tab)
  tab.close()
  subjects
}

// ## What a page would send with a decision

pub fn as_read(reader: TestClient, id: Str) -> Seen<Reading> {
  note = reader.send(Server.notes.one(id))
  Seen.of(Reading { id, message: note.message, reply_count: note.replies.size })
}

pub fn as_it_stands(reader: TestClient, id: Str) -> Seen<Standing> {
  status = reader.send(Server.notes.one(id)).status
  Seen.of(Standing { reading: as_read(reader, id).value, status })
}

pub fn as_written(writer: TestClient, id: Str) -> Seen<Message> {
  Seen.of(writer.send(Server.notes.one(id)).message)
}

pub fn first_offer(performer: TestClient) -> Seen<Offer> {
  Seen.of(performer.send(Server.offers.my_week()).offers[0])
}

// The note has to be about the cast's scene, but needn't be on offer.
pub fn as_offered(scene_id: Str, id: Str, subject: Subject = :pacing) -> Seen<Offer> {
  Seen.of(Offer { code: code_of(id), subject, scene_id, scene_title: "The Visit" })
}

pub fn as_shown(viewer: TestClient, scene_id: Str) -> Seen<SceneStanding> {
  scene = viewer.send(Server.scenes.one(scene_id))
  Seen.of(SceneStanding {
    id: scene_id,
    details: scene.details,
    takedown_reason: scene.takedown_reason,
  })
}
