// Writing a sealed note, and editing one.
import editing { Draft }
import icons { Icon }
import widgets/toasts
import ../../src/notes { Message, ShownNote, Subject }
import ../../src/oversight
import ../../src/scenes { ShownScene }
import ../../src/writing
import ./parts { Oversight, TextArea }

pub view OfferForm(scene: ShownScene) {
  var draft = Draft<Message>.blank()
  live is_checked = Server.oversight.is_scene_checked(scene.id)

  <form
    class="card"
    edits={edit @draft}
    key={scene.id}
    on.submit={
      _ = await Server.writing.offer(scene.id, form)
      form.reset()
      toasts.show("Sealed. It's up to {scene.performer} whether to open it.", kind: :success)
    }
  >
    <h3>"May I give a note?"</h3>
    <MessageFields message={edit @draft}/>
    <small class="muted">
      "{scene.performer} sees only the subject, until they open it. Then they see your name and your words. "
      <Oversight is_checked={@is_checked} promise="The facilitator can read it at any time."/>
    </small>
    <button class="primary"><Icon name={icons.stamp}/>"Seal and offer"</button>
  </form>
}

pub view NoteEditor(note: ShownNote, on.close) {
  var draft = Draft.of(note.message)
  live is_checked = Server.oversight.is_note_checked(note.id)

  <form
    edits={edit @draft}
    key={note.id}
    on.submit={
      await Server.writing.revise(note.id, form)
      on.close()
    }
  >
    <MessageFields message={edit @draft}/>
    <div class="row">
      <button class="primary">"Save"</button>
      <button type="button" class="ghost" on.click={on.close()}>"Cancel"</button>
      <small class="muted"><Oversight is_checked={@is_checked}/></small>
    </div>
  </form>
}

view MessageFields(edit message: Draft<Message>) {
  <fieldset class="subjects">
    <legend>"What's it about?"</legend>
    for subject in Subject.all {
      <label>
        <input
          type="radio"
          name="subject"
          value={subject}
          checked={edit @message.subject}
          required
        />
        {subject.label}
      </label>
    }
  </fieldset>
  <TextArea
    label="Your note"
    value={edit @message.words}
    placeholder="Say what you saw, and what you'd try next."
    required
  />
}
