// What goes around the screens.
import avatar { Avatar }
import drafts
import icons { Icon }
import router
import widgets/dialog
import widgets/menus
import widgets/toasts
import ../../share/terms { in_points }
import ../../src/account { Me }
import ../../src/notices
import ./arrival
import ./sign_in { SignInAgain }

// Goes around every screen.
pub view Layout(children: view()) {
  <title>"Points on Hard Questions"</title>
  if Server.session_ended { <SignInAgain/> }

  // An invisible screen keeps its typing and its scroll position.
  <div class.signed-out={Server.session_ended}>children()</div>

  // The last title wins, and the screen's may be private.
  if Server.session_ended { <title>"Sign in again"</title> }
}

// Goes around the screens that a visitor can open.
pub view Plain(children: view()) in Layout {
  <main class="flow narrow">children() <WayToNotices/></main>
}

// For a member on a screen that has no Shell.
pub view WayToNotices() {
  live unread = Server.notices.unread_count()

  task live {
    run while @unread is some(some(_))

    await Server.follow_changes()
  }

  if @unread is some(some(count)) {
    <p class="way-to-notices">
      <a class="button" href="/notices"><NoticesLabel unread={count}/></a>
    </p>
  }
}

view NoticesLabel(unread: Int) {
  <Icon name={icons.bell}/>
  <span>
    "Notices"
    if unread > 0 {
      " "
      <span class="unread-count">{unread.with_commas()}<span class="sr-only">" unread"</span></span>
    }
  </span>
}

// Goes around the screens that need an account.
pub view Shell(children: view()) in Layout {
  live me = await Server.account.me()
  live unread = await Server.notices.unread_count()

  task live { await Server.follow_changes() }
  task arrive { await arrival.go_to_fragment() }

  <div class="shell">
    <header>
      <a class="brand" href="/">
        <Icon name={icons.message_circle_question_mark}/>"Hard Questions"
      </a>
      <nav>
        <a href="/" aria-current={current("questions")}>
          <Icon name={icons.messages_square}/>"Questions"
        </a>
        <a href="/purse" aria-current={current("purse")}>
          <Icon name={icons.wallet}/>"Your points"
        </a>
        <a href="/members" aria-current={current("members")}>
          <Icon name={icons.trophy}/>"Members"
        </a>
        <a href="/notices" aria-current={current("notices")}>
          if @unread is some(count) { <NoticesLabel unread={count}/> }
        </a>
      </nav>
      <div class="row">
        <a class="points purse" href="/purse"><Icon name={icons.coins}/>{in_points(@me.purse)}</a>
        <AccountMenu me={@me}/>
      </div>
    </header>
    <main class="flow">
      children()
      <drafts.UnsavedDrafts/>
    </main>
  </div>
  <dialog.ConfirmDialog/>
  <toasts.ToastList/>
}

// Marks the link to the part of the app that's open.
fn current(section: Str) -> Literal? {
  if (router.segments().first() else "questions") == section { "page" } else { none }
}

view AccountMenu(me: Me) {
  <menus.Menu class="ghost" aria-label="Account menu">
    view label() {
      <Avatar name={me.name}/>
      <span class="wide-only own-name">{me.name}</span>
    }
    <menus.MenuLink href="/members/{me.id}">"Your posts"</menus.MenuLink>
    <menus.MenuLink href="/account">"Your account"</menus.MenuLink>
    if me.is_moderator { <menus.MenuLink href="/people">"People"</menus.MenuLink> }
    <menus.MenuItem on.click={Server.sign_out("/")}>"Sign out"</menus.MenuItem>
  </menus.Menu>
}

// An input and its label. If what's typed is refused, Stet puts the reason after the label, inside
// the div.
pub view Field(label: Str, ...input) {<div><label>{label} <input .../></label></div>}

// One figure in a `<dl class="stats">`.
pub view Stat(label: Str, value: Int) {
  <div><dt>{label}</dt><dd>{value.with_commas()}</dd></div>
}
