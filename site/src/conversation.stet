// The replies under an opened note.
import icons { Icon }
import ../../src/notes { ShownNote }
import ../../src/oversight
import ../../src/replies
import ./parts { Byline, HeldBadge, Oversight, TextArea }

pub view Conversation(note: ShownNote) {
  var is_replying = false

  for i, reply in note.replies key i {
    <div class="reply stack">
      <div class="row">
        <Byline name={reply.sender} at={reply.sent_at}/>
        if reply.is_held { <HeldBadge/> }
      </div>
      <p class="words">{reply.words}</p>
    </div>
  }
  match note.answering {
    some(:waiting) => <p class="answering status">"Waiting for {note.writer} to answer"</p>
    some(:answered) => <p class="answering status success">"{note.writer} has answered"</p>
    none => {}
  }
  if note.is_full {
    <p class="muted">"This conversation has reached its limit."</p>
  } else if @is_replying {
    <ReplyForm note={note} on.close={@is_replying = false}/>
  } else if note.may_reply {
    <div class="row">
      <button on.click={@is_replying = true}><Icon name={icons.reply}/>"Reply"</button>
      if not note.is_for_me {
        <small class="muted">"{note.performer} would like an answer."</small>
      }
    </div>
  }
}

view ReplyForm(note: ShownNote, on.close) {
  live other = if note.is_for_me { note.writer } else { note.performer }
  live is_checked = Server.oversight.is_note_checked(note.id)

  <form
    key={note.id}
    on.submit={
      await Server.replies.send(note.id, form)
      on.close()
    }
  >
    <TextArea label="Your reply to {@other}" name="words" required autofocus/>
    if note.is_for_me {
      <label><input type="checkbox" name="welcomes_answer"/>"Let {@other} answer"</label>
    }
    <div class="row">
      <button class="primary">"Send"</button>
      <button type="button" class="ghost" on.click={on.close()}>"Cancel"</button>
      <small class="muted">
        <Oversight is_checked={@is_checked} promise="The facilitator can read this too."/>
      </small>
    </div>
  </form>
}
