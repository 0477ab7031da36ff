// What the screens share.
import avatar { Avatar }
import icons { Icon }
import router
import widgets/dialog
import widgets/toasts
import widgets/tooltips
import ../../src/account
import ./sign_in { SignInAgain }

// Goes around every screen.
pub view Layout(children: view()) {
  <title>"Fill My Empty Summer"</title>
  if Server.session_ended { <SignInAgain/> }

  // An invisible screen keeps its typing and its scroll position.
  <div class.signed-out={Server.session_ended}>children()</div>

  // The last title wins, and the screen's may be private.
  if Server.session_ended { <title>"Sign in again"</title> }
}

// Goes around the screens that a visitor can see.
pub view PlainLayout(children: view()) in Layout { <main class="flow narrow">children()</main> }

// Goes around the screens that need an account.
view Shell(children: view()) in Layout {
  live name = await Server.account.my_name()
  live section = router.segments().first() else "rooms"

  // Shows new offers and answers as they come.
  task live { await Server.follow_changes() }

  <div class="shell">
    <header>
      <a class="brand" href="/"><Icon name={icons.sun}/>"Fill My Empty Summer"</a>
      <nav>
        <a href="/" aria-current={if @section == "rooms" { "page" }}>
          <Icon name={icons.search}/>"Find a room"
        </a>
        <a href="/my-offers" aria-current={if @section == "my-offers" { "page" }}>
          <Icon name={icons.luggage}/>"My offers"
        </a>
        <a href="/my-rooms" aria-current={if @section == "my-rooms" { "page" }}>
          <Icon name={icons.door_open}/>"My rooms"
        </a>
      </nav>
      <div class="row">
        <a href="/account" aria-label="Your account"><Avatar name={@name}/></a>
        <button class="ghost small" on.click={Server.sign_out("/")}>"Sign out"</button>
      </div>
    </header>
    children()
  </div>
  <dialog.ConfirmDialog/>
  <toasts.ToastList/>
  <tooltips.Tooltips/>
}

pub view WidePage(children: view()) in Shell { <main class="flow">children()</main> }
pub view NarrowPage(children: view()) in Shell { <main class="flow narrow">children()</main> }

// An input and its label. If what's typed is refused, Stet puts the reason after the label, inside
// the div.
pub view Field(label: Str, ...input) {<div><label>{label} <input .../></label></div>}
