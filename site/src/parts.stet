// Small views that several screens use.
import avatar { Avatar }
import icons { Icon }
import widgets/relative_time { RelativeTime }

// Every screen that explains setting an offer aside says this.
pub const who_knows_what_is_set_aside = "The facilitator sees how many you've set aside. A writer gets no message, but could guess if you open a later note of theirs."

// Says whether a facilitator can read what's being written, once the server has answered.
pub view Oversight(is_checked: Bool?, promise: Str = "") {
  match is_checked {
    some(true) => "{promise}"
    some(
      false
    ) => "The performer is the only facilitator, so no other facilitator is there to check it."
    none => {}
  }
}

// Who wrote something, and when.
pub view Byline(name: Str, at: Moment) {
  <div class="byline">
    <Avatar name={name} aria-hidden="true"/>
    <div>
      <strong>{name}</strong>
      <small class="muted"><RelativeTime at={at} is_past={true}/></small>
    </div>
  </div>
}

pub view HeldBadge() {
  <span class="badge warning"><Icon name={icons.hand}/>"Held"</span>
}

// What a list shows in place of its rows when it has none.
pub view Empty(title: Str, children: view()) {
  <div class="empty"><strong>{title}</strong><p>children()</p></div>
}

// An input and its label. If what's typed is refused, the reason goes after the label, in the div.
pub view Field(label: Str, ...input) {<div><label>{label} <input .../></label></div>}

pub view TextArea(label: Str, ...textarea) {
  <div><label>{label} <textarea rows="3" ...></textarea></label></div>
}

// A number beside a link or a tab, which isn't drawn if it's zero.
pub view Count(number: Int) {
  if number > 0 { <span class="badge primary count">"{number}"</span> }
}
