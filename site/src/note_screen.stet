// One note by itself, which is where a performer lands when they open it.
import icons { Icon }
import ../../src/notes
import ../../src/offers
import ./layout { Shell }
import ./note_card { NoteCard }
import ./read_first { ReadFirstNotice }

view NoteScreen(id: Text) at "/notes/{id}" in Shell {
  live note = await Server.notes.one(id)
  live week = await Server.offers.my_week()

  <title>"A note from {@note.writer}"</title>
  <div class="stack form-page">
    <hgroup>
      <h1>"A note from {@note.writer}"</h1>
      <p>"It's one person's opinion. Take what helps, and leave the rest."</p>
    </hgroup>
    if @note.is_for_me and @week.is_read_first { <ReadFirstNotice/> }
    <NoteCard note={@note}/>
    <div>
      <a class="button ghost" href="/for-me"><Icon name={icons.arrow_left}/>"Back to my notes"</a>
    </div>
  </div>
}
