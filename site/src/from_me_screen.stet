// The notes that the user has written, and what became of them.
import ../../src/notes
import ./layout { Shell }
import ./note_card { NoteCard }
import ./parts { Empty }

view FromMeScreen() at "/from-me" in Shell {
  live written = await Server.notes.from_me()

  <title>"Notes from me"</title>
  <hgroup>
    <h1>"Notes from me"</h1><p>"You can change a note, or take it back, until it's opened."</p>
  </hgroup>
  if @written.is_empty() {
    <Empty title="You haven't offered a note yet">
      "Pick someone's " <a href="/">"scene"</a> ", and seal a note for them there."
    </Empty>
  }
  <div class="note-cards">
    for note in @written { <NoteCard note={note}/> }
  </div>
}
