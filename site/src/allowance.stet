// Saying how many notes someone can take this week.
import ../../src/weeks { Allowance }

const choices: List<Allowance> = [0, 1, 2, 3, 4, 5, 6, 7, 8, 9]

pub view AllowancePicker(chosen: Allowance?, on.pick: Allowance) {
  <fieldset class="allowance">
    <legend>"How many notes can you take this week?"</legend>
    <div class="numbers">
      for choice in choices {
        <button type="button" aria-pressed={chosen == choice} on.click={on.pick(choice)}>
          "{choice}"
        </button>
      }
    </div>
    <small class="muted">
      "A note is a criticism or a piece of advice. None is a fine answer, and you can change your mind."
    </small>
  </fieldset>
}

// What the rest of the workshop is told.
pub fn announcement(performer: Str, allowance: Allowance?) -> Text {
  match allowance {
    none => "{performer} hasn't asked for notes this week."
    some(0) => "{performer} isn't taking notes this week."
    some(count) => "{performer} can take {count.with_noun("note", "notes")} this week."
  }
}
