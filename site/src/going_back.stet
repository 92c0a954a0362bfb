// Keeps Back and Forward from showing a screen as it was, since a note or a scene on it may have
// been hidden meanwhile. A page does that unless it has called a mutation since it left the screen
// (`stet doc WEB.unasked`), so this calls one after each move.
import calls
import router
import ../../src/going_back

task forget_each_screen {
  restart on router.shown_url()

  if router.arrival is :loaded { return }

  // With no time allowed, the call counts but is never sent. So it works offline, and nobody is
  // warned of an unsaved change.
  await calls.with_timeout(0s, () => await Server.going_back.forget_screens()) catch _ {}
}
