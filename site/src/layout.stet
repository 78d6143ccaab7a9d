// The frames around the screens, and the small parts that they share.
import avatar { Avatar }
import drafts
import icons { Icon }
import router
import widgets/dialog
import widgets/menus
import widgets/toasts
import ../../src/account
import ./sign_in { SignInAgain }

// Goes around every screen.
pub view Layout(children: view()) {
  <title>"Briefing Check"</title>
  if Server.session_ended { <SignInAgain/> }

  // An invisible screen keeps its typing and its scroll position.
  <div class.signed-out={Server.session_ended}>children()</div>

  // The last title wins, and the screen's may be private.
  if Server.session_ended { <title>"Sign in again"</title> }
}

// Goes around the screens that need no account.
pub view Entrance(children: view()) in Layout { <Frontage>children()</Frontage> }

pub view Frontage(children: view()) {
  <div class="frontage">
    <aside class="hi-vis">
      <span class="brand"><Icon name={icons.signpost}/>"Briefing Check"</span>
      <p class="slogan">"Know your post before the first walker arrives."</p>
      <p class="wide-only">
        "Read a few facts, and answer a question on each. If the plan changes, you only retake what's new to you."
      </p>
    </aside>
    <main class="stack">children()</main>
  </div>
}

// Goes around the screens that need an account.
pub view Shell(children: view()) in Layout {
  live me = await Server.account.me()

  // Shows a change of plan, or a marshal's progress, as soon as it happens.
  task live { await Server.follow_changes() }

  <div class="shell">
    <header>
      <a class="brand" href="/"><Icon name={icons.signpost}/>"Briefing Check"</a>
      if @me.role is :chief { <ChiefNav has_post={@me.has_post}/> }
      <AccountMenu name={@me.name}/>
    </header>
    <main class="flow"><drafts.UnsavedDrafts/>children()</main>
  </div>
  <dialog.ConfirmDialog/>
  <toasts.ToastList/>
}

view ChiefNav(has_post: Bool) {
  live section = router.segments().first() else ""

  <nav>
    <a href="/readiness" aria-current={if @section == "readiness" { "page" }}>
      <Icon name={icons.route}/>"Readiness"
    </a>
    <a href="/facts" aria-current={if @section == "facts" { "page" }}>
      <Icon name={icons.book_open_text}/>"Facts"
    </a>
    <a href="/posts" aria-current={if @section == "posts" { "page" }}>
      <Icon name={icons.map_pin}/>"Posts"
    </a>
    <a href="/people" aria-current={if @section == "people" { "page" }}>
      <Icon name={icons.users}/>"Marshals"
    </a>
    if has_post {
      <a href="/briefing" aria-current={if @section == "briefing" { "page" }}>
        <Icon name={icons.badge_check}/>"My post"
      </a>
    }
  </nav>
}

view AccountMenu(name: Str) {
  <div class="row end">
    <menus.Menu class="ghost" aria-label="Account menu">
      view label() {
        <Avatar name={name}/><span class="wide-only">{name}</span>
      }
      <menus.MenuLink href="/account">"Your account"</menus.MenuLink>
      <menus.MenuItem on.click={Server.sign_out("/")}>"Sign out"</menus.MenuItem>
    </menus.Menu>
  </div>
}

// An input and its label. If what's typed is refused, Stet puts the reason after the label, inside
// the div.
pub view Field(label: Str, ...input) {<div><label>{label} <input .../></label></div>}

// Stands in for a list that has no rows.
pub view Empty(title: Str, children: view()) {
  <div class="empty"><h2>{title}</h2>children()</div>
}

pub view BackLink(children: view(), ...a) {
  <a class="back" ...><Icon name={icons.arrow_left}/>children()</a>
}
