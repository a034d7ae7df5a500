// The layouts that go around the screens.
import avatar { Avatar }
import icons { Icon }
import router
import tab
import widgets/dialog
import widgets/toasts
import widgets/tooltips
import ../../share/direction { isolated }
import ../../src/account
import ./clock
import ./sign_in { SignInAgain }

// Goes around every screen.
pub view Layout(children: view()) {
  <title>"Bindery Press Register"</title>
  if Server.session_ended { <SignInAgain/> }

  // An invisible screen keeps its typing and its scroll position.
  <div class="dark" class.signed-out={Server.session_ended}>children()</div>

  // The last title wins, and the screen's may be private.
  if Server.session_ended { <title>"Sign in again"</title> }
}

// Goes around the screens for choosing a password.
pub view Doorway(children: view()) in Layout { <main class="flow narrow doorway">children()</main> }

// Goes around the screens that need an account.
pub view Shell(children: view()) in Layout {
  live me = await Server.account.me()
  live section = router.segments().first() else "presses"

  task keep_time {
    restart on tab.visible

    await clock.keep_time()
  }

  task follow_server {
    restart on clock.doubts

    await clock.follow_server()
  }

  task live { await Server.follow_changes() }

  <div class="shell">
    <header>
      <a class="brand" href="/"><Icon name={icons.library_big}/>"Press Register"</a>
      <nav>
        <a href="/" aria-current={if @section == "presses" { "page" }}>
          <Icon name={icons.layers}/>"Presses"
        </a>
        <a href="/books" aria-current={if @section == "books" { "page" }}>
          <Icon name={icons.book}/>"Books"
        </a>
        <a href="/history" aria-current={if @section == "history" { "page" }}>
          <Icon name={icons.scroll_text}/>"History"
        </a>
        <a href="/warping" aria-current={if @section == "warping" { "page" }}>
          <Icon name={icons.triangle_alert}/>"Warping"
        </a>
        if @me.is_head {
          <a href="/people" aria-current={if @section == "people" { "page" }}>
            <Icon name={icons.users}/>"People"
          </a>
        }
      </nav>
      <div class="row">
        <a class="me" href="/account" aria-label="Account of {@me.name}">
          <Avatar name={@me.name}/>
          <span class="wide-only">{isolated(@me.name)}</span>
        </a>
        <button class="ghost small" on.click={Server.sign_out("/")}>"Sign out"</button>
      </div>
    </header>
    if clock.is_set { children() } else { <main class="flow" aria-busy="true"></main> }
    if clock.is_catching_up { <p class="catching-up" role="status">"Catching up…"</p> }
  </div>
  <dialog.ConfirmDialog/>
  <toasts.ToastList/>
  <tooltips.Tooltips/>
}
