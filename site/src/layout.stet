// What the screens share.
import avatar { Avatar }
import icons { Icon }
import notices { Notices }
import router
import tab
import widgets/dialog
import widgets/toasts
import widgets/tooltips
import ../../share/direction { isolated, quoted }
import ../../src/account
import ./clock
import ./sign_in { SignInAgain }

// Goes around every screen.
pub view Layout(children: view()) {
  <title>"Bindery Press Register"</title>
  if Server.session_ended { <SignInAgain/> }

  // An invisible screen keeps its typing and its scroll position.
  <div class="dark" class.signed-out={Server.session_ended}>children()</div>

  // The last title wins, and the screen's may be private.
  if Server.session_ended { <title>"Sign in again"</title> }
}

// Goes around the screens for choosing a password.
pub view Doorway(children: view()) in Layout { <main class="flow narrow doorway">children()</main> }

// Goes around the screens that need an account.
pub view Shell(children: view()) in Layout {
  live me = await Server.account.me()
  live section = router.segments().first() else "presses"

  task keep_time {
    restart on tab.visible

    await clock.keep_time()
  }

  task follow_server {
    restart on clock.doubts

    await clock.follow_server()
  }

  task live { await Server.follow_changes() }

  <div class="shell">
    <header>
      <a class="brand" href="/"><Icon name={icons.library_big}/>"Press Register"</a>
      <nav>
        <a href="/" aria-current={if @section == "presses" { "page" }}>
          <Icon name={icons.layers}/>"Presses"
        </a>
        <a href="/books" aria-current={if @section == "books" { "page" }}>
          <Icon name={icons.book}/>"Books"
        </a>
        <a href="/history" aria-current={if @section == "history" { "page" }}>
          <Icon name={icons.scroll_text}/>"History"
        </a>
        <a href="/warping" aria-current={if @section == "warping" { "page" }}>
          <Icon name={icons.triangle_alert}/>"Warping"
        </a>
        if @me.is_head {
          <a href="/people" aria-current={if @section == "people" { "page" }}>
            <Icon name={icons.users}/>"People"
          </a>
        }
      </nav>
      <div class="row">
        <a class="me" href="/account" aria-label="Account of {@me.name}">
          <Avatar name={@me.name}/>
          <span class="wide-only">{isolated(@me.name)}</span>
        </a>
        <button class="ghost small" on.click={Server.sign_out("/")}>"Sign out"</button>
      </div>
    </header>
    if clock.is_set { children() } else { <main class="flow" aria-busy="true"></main> }
    if clock.is_catching_up { <p class="catching-up" role="status">"Catching up…"</p> }
  </div>
  <dialog.ConfirmDialog/>
  <toasts.ToastList/>
  <tooltips.Tooltips/>
}

// An input and its label. If what's typed is refused, Stet puts the reason after the label, inside
// the div.
pub view Field(label: Str, ...input) {<div><label>{label} <input .../></label></div>}

// The same for a name or a title, which is the `part` of a draft, or else all of it. If someone
// else changes it meanwhile, Stet quotes theirs. Any other notice is left for Stet to draw.
pub view NameField(label: Str, part: Str = "", ...input) {
  <div>
    <label>{label} <input .../></label>
    <Notices field={part} class="field-error">
      view show(notice) {
        message = with_quote_isolated(notice.text) else return
        "{message} "
        <notices.Buttons notice={notice}/>
      }
    </Notices>
  </div>
}

// This looks for the quotation marks, since such a notice's `quote` comes empty.
fn with_quote_isolated(message: Str) -> Text? {
  (before, some(rest)) = message.cut_text("“") else return none
  after = copy (try rest.split_text("”").list().last())
  "{before}{quoted(try rest.strip_suffix("”{after}"))}{after}"
}

pub view NoteField() {
  <Field label="Note (optional)" name="note" autocomplete="off"/>
}

// The end of a form in a dialog. With nothing to `accept`, it has only Cancel.
pub view DialogButtons(accept: Str = "", on.cancel, is_allowed: Bool = true) {
  <div class="more-below-track" aria-hidden="true">
    <p class="more-below">"More below"<Icon name={icons.chevrons_down}/></p>
  </div>
  <footer>
    <button type="button" on.click={on.cancel()}>"Cancel"</button>
    if not accept.is_empty() {
      <button class="primary" disabled={not is_allowed}>{accept}</button>
    }
  </footer>
}
