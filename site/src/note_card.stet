// A note that the user may read.
import calls
import icons { Icon }
import widgets/dialog
import ../../src/notes { ShownNote, Status }
import ../../src/writing
import ./conversation { Conversation }
import ./moderation_bar { ModerationBar }
import ./note_forms { NoteEditor }
import ./parts { Byline, HeldBadge }

pub view NoteCard(note: ShownNote) {
  var is_editing = false

  <article class="card stack note" class.removed={note.status is :removed(_)}>
    <div class="row">
      <hgroup>
        <h3>{note.message.subject.label}</h3>
        <p>
          "For {note.performer}, on "
          if note.may_see_scene {
            <a href="/scenes/{note.scene_id}">{note.scene_title}</a>
          } else {
            {note.scene_title}
          }
        </p>
      </hgroup>
      <div class="row end badges">
        if note.is_held { <HeldBadge/> }
        <StatusBadge status={note.status}/>
      </div>
    </div>
    if @is_editing {
      <NoteEditor note={note} on.close={@is_editing = false}/>
    } else {
      <p class="words letter">{note.message.words}</p>
      <div class="row">
        <Byline name={note.writer} at={note.offered_at}/>
        if note.may_edit {
          <button class="ghost small end" on.click={@is_editing = true}>"Edit"</button>
          <TakeBackButton note={note}/>
        }
      </div>
    }
    <Conversation note={note}/>
    if note.status is :removed(reason) {
      <div class="alert warning">
        <p class="words"><strong>"The facilitator removed this: "</strong>{reason}</p>
      </div>
    }
    if note.may_moderate { <ModerationBar note={note}/> }
  </article>
}

view TakeBackButton(note: ShownNote) {
  live decision = calls.deciding_on(note.message)

  <button
    class="ghost small"
    on.click={
      if await dialog.confirm("Take this note back?", accept: "Delete it", is_destructive: true) {
        await Server.writing.take_back(note.id, @decision.seen)
      }
    }
  >
    "Take back"
  </button>
}

view StatusBadge(status: Status) {
  match status {
    :sealed => <span class="badge primary"><Icon name={icons.mail}/>"Sealed"</span>
    :opened => <span class="badge success"><Icon name={icons.mail_open}/>"Opened"</span>
    :removed(_) => <span class="badge warning"><Icon name={icons.mail_x}/>"Removed"</span>
  }
}
