// What the screens share.
import avatar { Avatar }
import drafts
import icons { Icon }
import router
import widgets/dialog
import widgets/menus
import widgets/toasts
import ../../src/account
import ./sign_in { SignInAgain }

// Goes around every screen.
pub view Layout(children: view()) {
  <title>"Three in a Row"</title>
  if Server.session_ended { <SignInAgain/> }

  // An invisible screen keeps its typing and its scroll position.
  <div class.signed-out={Server.session_ended}>
    children()
    <dialog.ConfirmDialog/>
    <toasts.ToastList/>
  </div>

  // The last title wins, and the screen's may be private.
  if Server.session_ended { <title>"Sign in again"</title> }
}

// Goes around the screens that need no account.
pub view Doorstep(children: view()) in Layout { <main class="flow narrow">children()</main> }

// Goes around the screens that need one.
pub view Shell(children: view()) in Layout {
  live name = await Server.account.my_name()
  live is_teacher = await Server.account.is_teacher()
  live section = router.segments().first() else ""

  // Places go as classmates claim them, so every screen follows other people's changes.
  task live { await Server.follow_changes() }

  <div class="shell">
    <header>
      <a class="brand" href="/"><Icon name={icons.grid_3x3}/>"Three in a Row"</a>
      if @is_teacher {
        <nav>
          <a href="/" aria-current={if @section != "people" and @section != "account" { "page" }}>
            <Icon name={icons.school}/>"Classes"
          </a>
          <a href="/people" aria-current={if @section == "people" { "page" }}>
            <Icon name={icons.users}/>"People"
          </a>
        </nav>
      }
      <div class="row end">
        <menus.Menu class="ghost" aria-label="Account menu">
          view label() {
            <Avatar name={@name}/>
            <span class="wide-only">{@name}</span>
          }
          <menus.MenuLink href="/account">"Your account"</menus.MenuLink>
          <menus.MenuItem on.click={Server.sign_out("/")}>"Sign out"</menus.MenuItem>
        </menus.Menu>
      </div>
    </header>
    <div class="rescued"><drafts.UnsavedDrafts/></div>
    children()
  </div>
}

// An input and its label. If what's typed is refused, Stet puts the reason after the label, inside
// the div.
pub view Field(label: Str, ...input) {<div><label>{label} <input .../></label></div>}

pub view BackLink(label: Str, ...a) {<a class="back" ...><Icon name={icons.arrow_left}/>{label}</a>}
