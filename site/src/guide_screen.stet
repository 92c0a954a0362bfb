// How the workshop's notes work, in a few plain words.
import icons { Icon }
import ./layout { Shell }
import ./parts

view GuideScreen() at "/guide" in Shell {
  <title>"How it works"</title>
  <hgroup>
    <h1>"How it works"</h1>
    <p>
      "In the theater, a note is a criticism or a piece of advice. Here, you only hear one if you ask to."
    </p>
  </hgroup>
  <div class="scene-cards">
    <Step icon={icons.theater} title="Share your scene">
      "Say what it's about, and how many notes you can take this week. You choose again each Monday."
    </Step>
    <Step icon={icons.message_circle_heart} title="Hear what stayed">
      "People post the moments that they remember. Everyone sees those at once, and they don't count as notes."
    </Step>
    <Step icon={icons.stamp} title="Opinions come sealed">
      "All you see is a subject, such as pacing. Offers come one per writer, and never more than you have left. Writers take turns: once you open someone's note, their next goes to the back of the line."
    </Step>
    <Step icon={icons.mail_open} title="Open what you want">
      "Once you open a note, it can't be changed. You can also set offers aside. {parts.who_knows_what_is_set_aside}"
    </Step>
    <Step icon={icons.reply} title="You get the last word">
      "You can reply to any note that you've opened. Its writer can only answer if you let them."
    </Step>
    <Step icon={icons.heart_handshake} title="Someone has your back">
      "The facilitator can read every note and reply, and can remove an unkind one. The rest of the group never sees them. The facilitator can take down an unkind scene too."
    </Step>
    <Step icon={icons.hand} title="Have your notes read first">
      "Beside your weekly number is a switch: “Have a facilitator read my notes first”. While it's on, notes and answers reach you only once they've been read, unless a facilitator wrote them. What stayed with people still appears at once. Only you and the facilitators see your switch, and turning it off ends the wait."
    </Step>
    <Step icon={icons.drama} title="When a facilitator performs">
      "There's one exception: notes on a facilitator's own scene are sealed from them too. If they're the only one, no other facilitator is there to check those notes or their replies."
    </Step>
  </div>
}

view Step(icon: icons.Drawing, title: Str, children: view()) {
  <article class="card stack step"><Icon name={icon}/><h2>{title}</h2><p>children()</p></article>
}
