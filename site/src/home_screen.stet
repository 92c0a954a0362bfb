// The first screen, which lists everyone's scenes.
import icons { Icon }
import ../../src/scenes { ShownScene }
import ./allowance
import ./layout { Shell }
import ./parts { Byline, Empty }

view HomeScreen(before: Text? = none) at "/" in Shell {
  live page = await Server.scenes.list(before)

  <title>"Scenes"</title>
  <header>
    <hgroup>
      <h1>"Scenes"</h1>
      <p>"What everyone is working on. " <a href="/guide">"How does this work?"</a></p>
    </hgroup>
    <a class="button primary" href="/share"><Icon name={icons.plus}/>"Share a scene"</a>
  </header>
  if @page.scenes.any(scene => scene.is_mine and scene.is_open and scene.allowance is none) {
    <div class="alert primary">
      <p>
        "You haven't said how many notes you can take this week. "
        <a href="/for-me">"Pick a number"</a>
      </p>
    </div>
  }
  if @page.scenes.is_empty() {
    <Empty title="The stage is empty">
      "Share a scene that you've performed, and hear what stayed with people."
    </Empty>
  }
  <div class="scene-cards">
    for scene in @page.scenes { <SceneCard scene={scene}/> }
  </div>
  <div class="row">
    if before is not none { <a href="/">"Newest scenes"</a> }
    if @page.next is some(next) { <a href="/?before={next}" class="end">"Older scenes"</a> }
  </div>
}

view SceneCard(scene: ShownScene) {
  <article class="card scene-card" class.mine={scene.is_mine}>
    <h2><a href="/scenes/{scene.id}">{scene.details.title}</a></h2>
    <p class="muted">{scene.details.about}</p>
    <small class="announcement">
      <Icon name={icons.mail}/>{allowance.announcement(scene.performer, scene.allowance)}
    </small>
    <footer class="row">
      <Byline name={scene.performer} at={scene.shared_at}/>
      if scene.is_closed { <span class="badge">"Closed"</span> }
      if scene.takedown_reason is not none { <span class="badge warning">"Taken down"</span> }
      <small class="muted end comment-count">
        {scene.comment_count.with_noun("comment", "comments")}
      </small>
    </footer>
  </article>
}
