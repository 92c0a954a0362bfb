// A performer's allowance, and the sealed notes that they're offered.
import calls
import icons { Icon }
import router
import widgets/dialog
import ../../src/notes { Subject }
import ../../src/offers { MyWeek, Offer }
import ../../src/weeks
import ./allowance { AllowancePicker }
import ./parts { Empty }
import ./read_first { ReadFirstSwitch }

pub view AllowanceCard(week: MyWeek) {
  <div class="card stack">
    <AllowancePicker chosen={week.allowance} on.pick={await Server.weeks.set_allowance(value)}/>
    if week.allowance is not none {
      <p class="tally" role="status">
        <span><strong>"{week.opened}"</strong> " opened this week"</span>
        <span><strong>"{week.left}"</strong> " left"</span>
      </p>
    }
    <ReadFirstSwitch is_on={week.is_read_first}/>
  </div>
}

// With a `scene_id`, the offers about other scenes are only counted.
pub view Envelopes(week: MyWeek, scene_id: Text? = none) {
  live here = week.offers.filter(offer => scene_id is none or offer.scene_id == scene_id)
  live elsewhere = week.offers.size - @here.size

  if week.offers.is_empty() { <NothingOnOffer week={week}/> }
  if not @here.is_empty() {
    <div class="envelopes">
      for offer in @here { <Envelope offer={offer}/> }
    </div>
  }
  if @elsewhere > 0 {
    <a href="/for-me">"{@elsewhere.with_noun("offer", "offers")} on your other scenes"</a>
  }
  if week.has_set_aside {
    <p class="muted">
      "{parts.who_knows_what_is_set_aside} "
      <button class="link" on.click={await Server.offers.bring_back()}>"Bring it all back"</button>
    </p>
  }
}

// None of these says whether any notes are waiting.
view NothingOnOffer(week: MyWeek) {
  if week.allowance is none {
    <Empty title="It's your call">
      "No notes will be offered to you this week until you pick a number."
    </Empty>
  } else if week.left == 0 {
    <Empty title="That's it for this week">"If anyone has a note for you, it will keep."</Empty>
  } else {
    <Empty title="Nothing on offer right now">
      if week.is_read_first {
        "When a note for you has been read, you'll see its subject here."
      } else {
        "When someone offers you a note, you'll see its subject here."
      }
    </Empty>
  }
}

view Envelope(offer: Offer) {
  live decision = calls.deciding_on(offer)
  live about = offer.subject.label.lower_ascii()

  action open() {
    skip if running

    question = "Hear a note about {@about}?"
    detail = "It counts as one of this week's notes."
    if await dialog.confirm(question, detail: detail, accept: "Yes, open it", decline: "Not yet") {
      id = await Server.offers.open(@decision.seen)
      router.push("/notes/{id}")
    }
  }

  <article class="envelope">
    <span class="seal"><Icon name={icon_for(offer.subject)}/></span>
    <h3>{offer.subject.label}</h3>
    <small class="muted">{offer.scene_title}</small>
    <div class="row">
      <button class="primary" aria-label="Open the note about {@about}" on.click={open()}>
        "Open"
      </button>
      <button
        class="ghost"
        aria-label="Set aside the note about {@about}"
        on.click={await Server.offers.set_aside(@decision.seen)}
      >
        "Set aside"
      </button>
    </div>
  </article>
}

table icon_for(subject: Subject) -> icons.Drawing {
  :pacing    => icons.timer
  :voice     => icons.mic_vocal
  :movement  => icons.footprints
  :character => icons.drama
  :feeling   => icons.heart
  :listening => icons.ear
  :script    => icons.quote
  :staging   => icons.armchair
  :beginning => icons.sunrise
  :ending    => icons.moon
  :other     => icons.sparkles
}
