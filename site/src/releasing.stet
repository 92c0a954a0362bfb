// The question that comes before a held note is marked as read. It keeps the note as it was when
// the facilitator pressed, and is drawn apart from that note's card, which may change or go
// meanwhile.
import calls
import router
import widgets/dialog
import ../../src/moderation
import ../../src/notes { ShownNote }
import ./standing { standing_of }

var asked_about: ShownNote? = none

pub fn ask(note: ShownNote) { @asked_about = note }

pub view ReleaseQuestion() {
  task close_on_leaving {
    restart on router.url

    @asked_about = none
  }

  if @asked_about is some(note) and not Server.session_ended {
    <Question key={note.id} note={note} on.close={@asked_about = none}/>
  }
}

view Question(note: ShownNote, on.close) {
  live decision = calls.deciding_on(standing_of(note))
  live latest = Server.notes.one(note.id)
  live is_gone = @latest.failure?.kind is some(:not_found) or @latest?.status is some(:removed(_))
  live answers = note.replies.filter(reply => reply.is_held).map(reply => reply.words)
  live what = match @answers.size {
    0 => "note"
    1 => "answer"
    else => "answers"
  }

  // The button that confirms may appear just where they pressed, so a second press mustn't count.
  var is_new = true

  task wait_out_second_press {
    await sleep(1s)
    @is_new = false
  }

  <dialog.AlertDialog class="releasing" aria-label="Mark as read?" on.close={on.close()}>
    if @is_gone {
      <h2>"That note has gone"</h2>
      <p role="alert">"It was taken back or removed, so nothing was marked."</p>
      <footer><button type="button" autofocus on.click={on.close()}>"Close"</button></footer>
    } else {
      <form
        on.submit={
          await Server.moderation.release(@decision.seen)
          on.close()
        }
      >
        // With the focus here, a long quotation starts at its top, and a second Enter does nothing.
        <h2 tabindex="-1" autofocus>"Release {note.writer}'s {@what} to {note.performer}?"</h2>
        if @answers.is_empty() {
          <strong>{note.message.subject.label}</strong>
          <blockquote class="words">{note.message.words}</blockquote>
        }
        for i, words in @answers key i { <blockquote class="words">{words}</blockquote> }
        <footer>
          <button type="button" on.click={on.close()}>"Not yet"</button>
          <button class="primary" disabled={@is_new}>"Yes, mark it as read"</button>
        </footer>
      </form>
    }
  </dialog.AlertDialog>
}
