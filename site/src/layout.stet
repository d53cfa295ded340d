// What the screens share.
import avatar { Avatar }
import icons { Icon }
import router
import widgets/dialog
import widgets/toasts
import ../../share/typed_text { without_controls }
import ../../src/account
import ./sign_in { SignInAgain }

// Goes around every screen.
pub view Layout(children: view()) {
  <title>"Fair Measure"</title>
  if Server.session_ended { <SignInAgain/> }

  // An invisible screen keeps its typing and its scroll position.
  <div class.signed-out={Server.session_ended}>children()</div>

  // The last title wins, and the screen's may be private.
  if Server.session_ended { <title>"Sign in again"</title> }
}

// Goes around the screens that need an account.
pub view Shell(children: view()) in Layout {
  live name = await Server.account.my_name()
  live is_admin = await Server.account.is_admin()
  live section = router.segments().first() else "songs"

  // Shows what the other writers have done meanwhile.
  task live { await Server.follow_changes() }

  <div class="shell">
    <header>
      <Brand/>
      <nav>
        <a href="/" aria-current={if @section == "songs" { "page" }}>
          <Icon name={icons.music}/>"Songs"
        </a>
        if @is_admin {
          <a href="/people" aria-current={if @section == "people" { "page" }}>
            <Icon name={icons.users}/>"People"
          </a>
        }
        <a href="/how-it-works" aria-current={if @section == "how-it-works" { "page" }}>
          <Icon name={icons.scale}/>"How it works"
        </a>
      </nav>
      <div class="row">
        <a class="account-link" href="/account" aria-label="Your account">
          <Avatar name={@name}/><span class="wide-only"><Typed text={@name}/></span>
        </a>
        <button class="ghost small" on.click={Server.sign_out("/")}>"Sign out"</button>
      </div>
    </header>
    <main class="flow">children()</main>
  </div>
  <dialog.ConfirmDialog/>
  <toasts.ToastList/>
}

// Goes around a visitor's short forms.
pub view Narrow(children: view()) in Layout {
  <main class="flow narrow"><Brand/> children()</main>
}

pub view Brand() {
  <a class="brand" href="/"><Icon name={icons.disc_3}/>"Fair Measure"</a>
}

// An input and its label. If what's typed is refused, Stet puts the reason after the label, inside
// the div.
pub view Field(label: Str, ...input) {<div><label>{label} <input .../></label></div>}

// Shows a name, a title or other one-line text that someone typed, so that it can't turn the words
// around it backward. Inside a string, use `typed_text.isolated`.
pub view Typed(text: Str) {
  // On a phone, a table leaves out a cell only if there's no element in it.
  if not text.is_empty() { <bdi>{without_controls(text)}</bdi> }
}
