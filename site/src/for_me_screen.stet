// A performer's week across all of their scenes, and the notes that they've opened.
import ../../src/notes
import ../../src/offers
import ./envelopes { AllowanceCard, Envelopes }
import ./layout { Shell }
import ./note_card { NoteCard }

view ForMeScreen() at "/for-me" in Shell {
  live week = await Server.offers.my_week()
  live opened = await Server.notes.for_me()

  <title>"Notes for me"</title>
  <hgroup><h1>"Notes for me"</h1><p>"Nothing opens unless you open it."</p></hgroup>
  <div class="note-cards">
    <AllowanceCard week={@week}/>
    <div class="stack"><Envelopes week={@week}/></div>
  </div>
  if not @opened.is_empty() {
    <h2>"Notes you've opened"</h2>
    <div class="note-cards">
      for note in @opened { <NoteCard note={note}/> }
    </div>
  }
}
