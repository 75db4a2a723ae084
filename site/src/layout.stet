// What the screens share.
import avatar { Avatar }
import icons { Icon }
import locale
import router
import widgets/dialog
import ../../src/account
import ../../src/status { Status }
import ./sign_in { SignInAgain }

// Goes around every screen.
pub view Layout(children: view()) {
  <title>"Row Reduction Coach"</title>
  if Server.session_ended { <SignInAgain/> }

  // An invisible screen keeps its typing and its scroll position.
  <div class.signed-out={Server.session_ended}>children()</div>

  // The last title wins, and the screen's may be private.
  if Server.session_ended { <title>"Sign in again"</title> }
}

// Goes around the screens for choosing a password.
pub view Lobby(children: view()) in Layout {
  <main class="flow narrow lobby">children()</main>
}

// Goes around the screens that need an account.
pub view Shell(children: view()) in Layout {
  live name = await Server.account.my_name()
  live is_lecturer = await Server.account.is_lecturer()
  live section = router.segments().first() else ""

  task live { await Server.follow_changes() }

  <div class="shell">
    <header>
      <a class="brand" href="/"><Icon name={icons.brackets}/>"Row Reduction Coach"</a>
      <nav>
        <a
          href="/"
          aria-current={if @section is not "sets" | "new-set" | "people" | "account" { "page" }}
        >
          <Icon name={icons.list_checks}/>
          "Problems"
        </a>
        if @is_lecturer {
          <a href="/sets" aria-current={if @section is "sets" | "new-set" { "page" }}>
            <Icon name={icons.calendar_clock}/>
            "Sets"
          </a>
          <a href="/people" aria-current={if @section == "people" { "page" }}>
            <Icon name={icons.users}/>
            "People"
          </a>
        }
        <a href="/account" aria-current={if @section == "account" { "page" }}>
          <Icon name={icons.key_round}/>
          "Account"
        </a>
      </nav>
      <div class="row">
        <Avatar name={@name} class="wide-only"/>
        <span class="wide-only">{@name}</span>
        <button class="ghost" on.click={Server.sign_out("/")}>"Sign out"</button>
      </div>
    </header>
    <main class="flow">children()</main>
  </div>
  <dialog.ConfirmDialog/>
}

// A link up to the screen that this one was reached from.
pub view BackLink(children: view(), ...a) {
  <a class="back-link" ...><Icon name={icons.chevron_left}/>children()</a>
}

pub view StatusBadge(status: Status) {
  <span
    class="badge"
    class.primary={status is :working}
    class.success={status is :finished | :on_time}
    class.danger={status is :late}
  >
    {status.label}
  </span>
}

pub view WithdrawnBadge() { <span class="badge warning">"Withdrawn"</span> }
pub view Deadline(at: Moment) { <span>"Due {locale.date_time(at)}"</span> }

pub view TimeZoneNote() {
  <small class="muted">"Times are in your time zone, {locale.zone_name() else "UTC"}."</small>
}

// The end of an editor's form. Cancel isn't a link, which would keep what has been typed.
pub view SaveOrCancel(back_to: Href) {
  <footer>
    <button class="primary">"Save"</button>
    <button type="button" on.click={router.push(back_to)}>"Cancel"</button>
  </footer>
}

// An input and its label. If what's typed is refused, Stet puts the reason after the label, inside
// the div.
pub view Field(label: Str, ...input) {<div><label>{label} <input .../></label></div>}
