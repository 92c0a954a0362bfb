// A scene and its thread.
import icons { Icon }
import widgets/menus
import ../../src/comments
import ../../src/notes
import ../../src/offers
import ../../src/scenes { ShownScene }
import ./allowance
import ./envelopes { AllowanceCard, Envelopes }
import ./layout { Shell }
import ./note_card { NoteCard }
import ./note_forms { OfferForm }
import ./parts { Byline }
import ./takedown_bar { TakedownBar }
import ./thread { Thread }

view SceneScreen(id: Text) at "/scenes/{id}" in Shell {
  live scene = await Server.scenes.one(id)
  live posted = await Server.comments.list(id)
  live readable = await Server.notes.on_scene(id)
  live week = await Server.offers.my_week()

  // A browser keeps this in its history and shows it on Back, even if the scene has been taken
  // down.
  <title>"{@scene.performer}'s scene"</title>
  <Playbill scene={@scene}/>
  <TakedownBar scene={@scene}/>
  <div class="halves">
    <Thread scene={@scene} thread={@posted}/>
    <div id="sealed-notes" class="stack">
      <hgroup>
        <h2>"Sealed notes"</h2>
        <p>
          if @scene.is_mine {
            "Nothing opens unless you open it."
          } else {
            {allowance.announcement(@scene.performer, @scene.allowance)}
            if (@scene.allowance else 0) == 0 and @scene.is_open { " Yours will keep." }
          }
        </p>
      </hgroup>
      if @scene.is_mine {
        <AllowanceCard week={@week}/>
        <Envelopes week={@week} scene_id={id}/>
      } else if @scene.is_open {
        <OfferForm scene={@scene}/>
      }
      for note in @readable { <NoteCard note={note}/> }
    </div>
  </div>
}

view Playbill(scene: ShownScene) {
  <article class="card stack playbill dark">
    <div class="row">
      <h1>{scene.details.title}</h1>
      if scene.is_closed { <span class="badge">"Closed"</span> }
      if scene.is_mine and scene.takedown_reason is none { <SceneMenu scene={scene}/> }
    </div>
    // On a phone, the sealed notes are below the whole thread.
    <a class="row" href="#sealed-notes"><Icon name={icons.mail}/>"Go to the sealed notes"</a>
    <Byline name={scene.performer} at={scene.shared_at}/>
    if not scene.details.about.is_blank() { <p class="words">{scene.details.about}</p> }
    if not scene.details.question.is_blank() {
      <div class="question">
        <small>"{scene.performer} asks, if you're writing a note"</small>
        <p class="words">{scene.details.question}</p>
      </div>
    }
  </article>
}

view SceneMenu(scene: ShownScene) {
  <menus.Menu class="ghost end">
    view label() { "Change" <Icon name={icons.chevron_down}/> }
    <menus.MenuLink href="/scenes/{scene.id}/edit">"Edit the scene"</menus.MenuLink>
    <menus.MenuItem on.click={await Server.scenes.set_closed(scene.id, not scene.is_closed)}>
      if scene.is_closed { "Reopen the thread" } else { "Close the thread" }
    </menus.MenuItem>
  </menus.Menu>
}
