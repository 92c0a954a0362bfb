// Why a scene is down, and the facilitator's buttons for taking it down and putting it back.
import calls
import widgets/dialog
import ../../src/scenes { ShownScene }
import ../../src/takedowns { SceneStanding }
import ./parts { TextArea }

pub view TakedownBar(scene: ShownScene) {
  live decision = calls.deciding_on(SceneStanding {
    id: scene.id,
    details: scene.details,
    takedown_reason: scene.takedown_reason,
  })

  var is_taking_down = false

  if scene.takedown_reason is some(reason) {
    <div class="alert warning">
      <div class="stack">
        <p class="words"><strong>"The facilitator took this scene down: "</strong>{reason}</p>
        <p>
          "Only {if scene.is_mine { "you" } else { scene.performer[..] }} and the facilitators can see it. Notes that were already offered carry on as before."
        </p>
        if scene.may_moderate {
          <div>
            <button class="small" on.click={await Server.takedowns.put_back(@decision.seen)}>
              "Put the scene back"
            </button>
          </div>
        }
      </div>
    </div>
  } else if scene.may_moderate {
    <div class="row">
      <button class="ghost small danger end" on.click={@is_taking_down = true}>
        "Take it down"
      </button>
    </div>
  }
  if @is_taking_down {
    <dialog.Dialog aria-label="Take this scene down?" on.close={@is_taking_down = false}>
      <form
        key={scene.id}
        on.submit={
          await Server.takedowns.take_down(@decision.seen, form)
          @is_taking_down = false
        }
      >
        <h2>"Take this scene down?"</h2>
        <blockquote class="words">{scene.details.title}</blockquote>
        <TextArea label="Tell {scene.performer} why" name="reason" required autofocus/>
        <small class="muted">
          "Only {scene.performer} and the facilitators will see the scene, its thread and your reason. You can put it back."
        </small>
        <footer>
          <button type="button" on.click={@is_taking_down = false}>"Leave it up"</button>
          <button class="danger">"Yes, take it down"</button>
        </footer>
      </form>
    </dialog.Dialog>
  }
}
