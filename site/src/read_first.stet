// The switch by which a performer has a facilitator read their notes first.
import ../../src/holding
import ../../src/oversight

// `is_on` is what the server has saved, so nobody is told that they're covered before they are.
pub view ReadFirstSwitch(is_on: Bool) {
  live is_pressed = Server.holding.set_read_first.pending.last()?.args.is_on else is_on
  live is_checked = Server.oversight.are_my_notes_checked()

  <div class="stack read-first">
    <label>
      <input
        type="checkbox"
        role="switch"
        data-never-store=""
        checked={@is_pressed}
        on.change={Server.holding.set_read_first(checked)}
      />
      "Have a facilitator read my notes first"
    </label>
    <small class="muted">
      "This covers all your scenes, and only you and the facilitators see it. A facilitator's own notes and answers aren't held."
    </small>
    if is_on { <ReadFirstNotice/> }
    if @is_checked == false {
      <div class="alert warning">
        <p>
          "No other facilitator is there to read your notes. With this on, they stay held until there is one, or you turn it off."
        </p>
      </div>
    }
  </div>
}

// This is the same whether or not anything is held.
pub view ReadFirstNotice() {
  <div class="alert primary">
    <p>"Notes and answers appear once a facilitator has read them."</p>
  </div>
}
