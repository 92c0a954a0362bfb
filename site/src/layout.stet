// The frames that go around the screens.
import avatar { Avatar }
import icons { Icon }
import router
import widgets/dialog
import widgets/menus
import widgets/toasts
import ../../src/account { Me }
import ../../src/desk
import ../../src/notes
import ../../src/offers
import ./parts { Count }
import ./releasing { ReleaseQuestion }
import ./sign_in { SignInAgain }

// Goes around every screen.
pub view Layout(children: view()) {
  <title>"May I Give a Note"</title>
  if Server.session_ended { <SignInAgain/> }

  // An invisible screen keeps its typing and its scroll position.
  <div class.signed-out={Server.session_ended}>children()</div>
  <dialog.ConfirmDialog/>
  <toasts.ToastList/>

  // The last title wins, and the screen's may be private.
  if Server.session_ended { <title>"Sign in again"</title> }
}

// Frames what's shown to someone who may not have signed in.
pub view Foyer(children: view()) {
  <div class="foyer">
    <div class="curtain">
      <Icon name={icons.drama}/>
      <p class="billing">"May I Give a Note"</p>
      <p>"Hear what stayed with people. Open the rest when you're ready."</p>
    </div>
    <main class="stack">children()</main>
  </div>
}

// Goes around the screens that need an account.
pub view Shell(children: view()) in Layout {
  live me = await Server.account.me()
  live week = await Server.offers.my_week()
  live to_answer = await Server.notes.to_answer_count()
  live unread = await Server.desk.unread_count()

  task live { await Server.follow_changes() }

  <div class="shell">
    <header>
      <a class="brand" href="/"><Icon name={icons.drama}/>"May I Give a Note"</a>
      <nav aria-label="Main">
        <NavLink href="/" section="scenes" icon={icons.theater}>"Scenes"</NavLink>
        <NavLink href="/for-me" section="for-me" icon={icons.mail}>
          "For me" <Count number={@week.offers.size}/>
        </NavLink>
        <NavLink href="/from-me" section="from-me" icon={icons.feather}>
          "From me" <Count number={@to_answer}/>
        </NavLink>
        if @me.is_facilitator {
          <NavLink href="/desk" section="desk" icon={icons.inbox}>
            "Desk" <Count number={@unread}/>
          </NavLink>
          <NavLink href="/week" section="week" icon={icons.calendar_days}>"Week"</NavLink>
        }
      </nav>
      <div class="row"><AccountMenu me={@me}/></div>
    </header>
    <main class="flow">children()</main>
  </div>
  <ReleaseQuestion/>
}

view NavLink(section: Str, icon: icons.Drawing, children: view(), ...a) {
  live is_current = (router.segments().first() else "scenes") == section

  <a aria-current={if @is_current { "page" }} ...>
    <Icon name={icon}/>children()
  </a>
}

view AccountMenu(me: Me) {
  <menus.Menu class="ghost" aria-label="Your menu">
    view label() {
      <Avatar name={me.name}/>
      <span class="wide-only own-name">{me.name}</span>
      <Icon name={icons.chevron_down}/>
    }
    if me.is_facilitator {
      <menus.MenuLink href="/people">"People"</menus.MenuLink>
    }
    <menus.MenuLink href="/guide">"How it works"</menus.MenuLink>
    <menus.MenuLink href="/account">"Your password"</menus.MenuLink>
    <menus.MenuItem on.click={Server.sign_out("/")}>"Sign out"</menus.MenuItem>
  </menus.Menu>
}
