// What the screens share.
import avatar { Avatar }
import icons { Icon }
import router
import widgets/dialog
import widgets/menus
import widgets/toasts
import widgets/tooltips
import ../../src/account { Me }
import ./sign_in { SignInAgain }

// Goes around every screen.
pub view Layout(children: view()) {
  live me = await Server.account.me()
  live section = router.segments().first() else ""

  <title>"Records Office"</title>
  if Server.session_ended { <SignInAgain/> }

  // An invisible screen keeps its typing and its scroll position. Spelling isn't checked in any
  // field, since some browsers send what's typed to a server for that.
  <div class="shell" spellcheck="false" class.signed-out={Server.session_ended}>
    <header>
      <a class="brand" href="/"><Icon name={icons.landmark}/>"Records Office"</a>
      if @me is some(me) {
        <nav>
          <a href="/files" aria-current={if @section == "files" { "page" }}>
            <Icon name={icons.folder_lock}/>
            "Files"
          </a>
          <a href="/" aria-current={if @section is "" | "releases" { "page" }}>
            <Icon name={icons.book_open}/>
            "Reading room"
          </a>
          if me.is_supervisor {
            <a href="/people" aria-current={if @section == "people" { "page" }}>
              <Icon name={icons.users}/>
              "People"
            </a>
          }
        </nav>
        <div class="row end"><AccountMenu me={me}/></div>
      } else {
        <a class="button ghost end screen-only" href="/files">"Staff sign-in"</a>
      }
    </header>
    children()
    <dialog.ConfirmDialog/>
    <toasts.ToastList/>
    <tooltips.Tooltips popup_class="tip"/>
  </div>

  // The last title wins, and the screen's may be private.
  if Server.session_ended { <title>"Sign in again"</title> }
}

// Goes around the screens that colleagues work in together, and keeps them up to date.
pub view Office(children: view()) in Layout {
  task live { await Server.follow_changes() }

  children()
}

// Goes around a screen that has just one small form.
pub view Narrow(children: view()) in Layout { <main class="flow narrow">children()</main> }

view AccountMenu(me: Me) {
  <menus.Menu class="ghost" aria-label="Account">
    view label() {
      <Avatar name={me.name}/>
      <span class="wide-only">"{me.name} " <span class="muted">"· {me.role.label}"</span></span>
    }
    <menus.MenuLink href="/account">"Change password"</menus.MenuLink>
    <menus.MenuItem on.click={Server.sign_out("/")}>"Sign out"</menus.MenuItem>
  </menus.Menu>
}

// An input and its label. If what's typed is refused, Stet puts the reason after the label, inside
// the div.
pub view Field(label: Str, ...input) {<div><label>{label} <input .../></label></div>}
