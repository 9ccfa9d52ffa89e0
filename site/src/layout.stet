// What the screens share.
import avatar { Avatar }
import router
import widgets/dialog
import widgets/toasts
import widgets/tooltips
import ../../src/account
import ./sign_in { SignInAgain }

// Goes around every screen.
pub view Layout(children: view()) {
  <title>"Cold Read"</title>
  if Server.session_ended { <SignInAgain/> }

  // The writer's screens are always dark, and the rest follow the device. A screen that's invisible
  // keeps its typing and its scroll position.
  <div
    class.lights-out={router.segments().first() == "guides"}
    class.signed-out={Server.session_ended}
  >
    children()
  </div>
  <dialog.ConfirmDialog/>
  <toasts.ToastList/>
  <tooltips.Tooltips/>

  // The last title wins, and the screen's may be private.
  if Server.session_ended { <title>"Sign in again"</title> }
}

// Goes around the screens that need an account.
pub view Shell(children: view()) in Layout {
  live name = await Server.account.my_name()

  task live { await Server.follow_changes() }

  <header class="top-bar">
    <Brand/>
    <a class="account end" href="/account"><Avatar name={@name} aria-hidden="true"/>{@name}</a>
    // This waits for unfinished saves itself, and holds even if the tab is closed meanwhile.
    <button class="ghost small" on.click={Server.sign_out("/")}>"Sign out"</button>
  </header>
  children()
}

// Goes around the small screens, such as those for accounts.
pub view Narrow(children: view()) in Shell { <main class="flow narrow">children()</main> }

// Goes around the few screens that a visitor can see.
pub view Lobby(children: view()) in Layout { <BareFrame>children()</BareFrame> }

pub view BareFrame(children: view()) {
  <header class="top-bar"><Brand/></header>
  <main class="flow narrow">children()</main>
}

view Brand() {
  <a class="wordmark" href="/">
    <span class="logo" aria-hidden="true"><i></i><i></i><i></i></span>
    "Cold Read"
  </a>
}

// An input and its label. If what's typed is refused, Stet puts the reason after the label, inside
// the div.
pub view Field(label: Str, ...input) {<div><label>{label} <input .../></label></div>}

pub view TextBox(label: Str, hint: Str = "", ...textarea) {
  <div>
    <label>{label} <textarea ...></textarea></label>
    if not hint.is_empty() { <small class="muted">{hint}</small> }
  </div>
}
