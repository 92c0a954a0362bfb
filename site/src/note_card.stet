// A note that the user may read.
import icons { Icon }
import ../../src/notes { ShownNote, Status }
import ./parts { Byline }

pub view NoteCard(note: ShownNote) {
  <article class="card stack note" class.removed={note.status is :removed(_)}>
    <div class="row">
      <hgroup>
        <h3>{note.message.subject.label}</h3>
        <p>"For {note.performer}, on " <a href="/scenes/{note.scene_id}">{note.scene_title}</a></p>
      </hgroup>
      <StatusBadge status={note.status}/>
    </div>
    <p class="words letter">{note.message.words}</p>
    <div class="row">
      <Byline name={note.writer} at={note.offered_at}/>
    </div>
  </article>
}

view StatusBadge(status: Status) {
  match status {
    :sealed => <span class="badge end primary"><Icon name={icons.mail}/>"Sealed"</span>
    :opened => <span class="badge end success"><Icon name={icons.mail_open}/>"Opened"</span>
    :removed(_) => <span class="badge end warning"><Icon name={icons.mail_x}/>"Removed"</span>
  }
}
