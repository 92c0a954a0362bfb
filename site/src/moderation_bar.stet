// The facilitator's buttons, at the foot of a note.
import calls
import icons { Icon }
import widgets/dialog
import ../../src/moderation
import ../../src/notes { ShownNote }
import ./parts { TextArea }
import ./releasing
import ./standing { standing_of }

pub view ModerationBar(note: ShownNote) {
  live marking = calls.deciding_on(standing_of(note).reading)
  live decision = calls.deciding_on(standing_of(note))
  var is_removing = false

  <div class="row moderation">
    if note.status is :removed(_) {
      if note.may_clear {
        <button class="small" on.click={await Server.moderation.restore(@decision.seen)}>
          "Put it back"
        </button>
      } else {
        <small class="muted">"You wrote this, so only another facilitator can put it back."</small>
      }
    } else {
      if note.needs_reading {
        <button
          class="small"
          on.click={
            if note.is_held {
              releasing.ask(note)
            } else {
              await Server.moderation.mark_read(@marking.seen)
            }
          }
        >
          <Icon name={icons.check}/>"Mark as read"
        </button>
      }
      <button class="ghost small danger end" on.click={@is_removing = true}>"Remove"</button>
    }
  </div>
  if @is_removing {
    <dialog.Dialog aria-label="Remove this note?" on.close={@is_removing = false}>
      <form
        key={note.id}
        on.submit={
          await Server.moderation.remove(@decision.seen, form)
          @is_removing = false
        }
      >
        <h2>"Remove this note?"</h2>
        <blockquote class="words">{note.message.words}</blockquote>
        <TextArea label="Tell {note.writer} why" name="reason" required autofocus/>
        <small class="muted">
          if note.status is :opened {
            "{note.performer} has already opened this, so you may want to check in with them."
          } else {
            "{note.performer} won't see the note, or your reason."
          }
          if not note.may_clear { " You wrote it, so you won't be able to put it back." }
        </small>
        <footer>
          <button type="button" on.click={@is_removing = false}>"Keep it"</button>
          <button class="danger">"Remove it"</button>
        </footer>
      </form>
    </dialog.Dialog>
  }
}
