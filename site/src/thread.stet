// What stayed with people, which everyone can read at once.
import icons { Icon }
import widgets/dialog
import ../../src/comments { ShownComment }
import ../../src/scenes { ShownScene }
import ./parts { Byline, Empty, TextArea }

pub view Thread(scene: ShownScene, thread: [ShownComment]) {
  <div class="stack">
    <hgroup>
      <h2>"What stayed with us"</h2>
      <p>
        if scene.takedown_reason is none {
          "Everyone in the workshop can read these."
        } else {
          "These are hidden from the group while the scene is down."
        }
      </p>
    </hgroup>
    if thread.is_empty() {
      <Empty title="Nothing yet">
        "A line, a look, a moment: whatever people remember goes here."
      </Empty>
    }
    for comment in thread { <CommentCard scene_id={scene.id} comment={comment}/> }
    if scene.is_closed {
      <p class="muted">"{scene.performer} has closed this thread."</p>
    } else if scene.is_open {
      <CommentForm scene={scene}/>
    }
  </div>
}

view CommentCard(scene_id: Str, comment: ShownComment) {
  <article class="card stack comment" class.by-performer={comment.is_by_performer}>
    <div class="row">
      <Byline name={comment.writer} at={comment.written_at}/>
      if comment.is_by_performer { <span class="badge primary">"Performer"</span> }
      if comment.may_delete {
        <button
          class="ghost small end"
          aria-label="Delete {comment.writer}'s comment"
          on.click={
            if await dialog.confirm(
              "Delete this comment?",
              accept: "Delete it",
              is_destructive: true,
            ) {
              await Server.comments.delete(scene_id, comment.id)
            }
          }
        >
          <Icon name={icons.trash_2}/>
        </button>
      }
    </div>
    <p class="words">{comment.words}</p>
  </article>
}

view CommentForm(scene: ShownScene) {
  <form
    key={scene.id}
    on.submit={
      await Server.comments.add(scene.id, form)
      form.reset()
    }
  >
    <TextArea
      label={if scene.is_mine { "Say something back" } else { "What stayed with you?" }}
      name="words"
      placeholder={if not scene.is_mine { "I keep thinking about the moment when…" }}
      required
    />
    <div class="row">
      <button>"Post to everyone"</button>
      if not scene.is_mine {
        <small class="muted">"Advice or an opinion? Put it in a sealed note."</small>
      }
    </div>
  </form>
}
