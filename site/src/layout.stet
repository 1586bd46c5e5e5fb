// What the screens share.
import avatar { Avatar }
import icons { Icon }
import router
import widgets/dialog
import widgets/toasts
import widgets/tooltips
import ../../src/account
import ../../src/roles { Role }
import ./sign_in { SignInAgain }

// Goes around every screen.
pub view Layout(children: view()) {
  <title>"Piecemark"</title>
  if Server.session_ended { <SignInAgain/> }

  // An invisible screen keeps its typing and its scroll position.
  <div class.signed-out={Server.session_ended}>children()</div>

  // The last title wins, and the screen's may be private.
  if Server.session_ended { <title>"Sign in again"</title> }
}

// Goes around the screens that need an account.
pub view Shell(children: view()) in Layout {
  live me = await Server.account.me()
  live section = router.segments().first() else "jobs"

  task live { await Server.follow_changes() }

  <div class="shell">
    <header>
      <a class="brand" href="/"><Icon name={icons.stamp}/>"Piecemark"</a>
      <nav>
        <a href="/" aria-current={if @section == "jobs" { "page" }}>
          <Icon name={icons.clipboard_list}/>"Jobs"
        </a>
        <a href="/marks" aria-current={if @section == "marks" { "page" }}>
          <Icon name={icons.tag}/>"Marks"
        </a>
        if @me.allowed.has(:manage_people) {
          <a href="/people" aria-current={if @section == "people" { "page" }}>
            <Icon name={icons.users}/>"People"
          </a>
        }
      </nav>
      <div class="row">
        <a class="me row" href="/account" aria-label="Your account">
          <Avatar name={@me.name}/>
          <span class="wide-only">
            {@me.name}<small class="muted">{role_title(@me.role)}</small>
          </span>
        </a>
        <button class="ghost small" on.click={Server.sign_out("/")}>"Sign out"</button>
      </div>
    </header>
    <main class="flow">children()</main>
  </div>
  <dialog.ConfirmDialog/>
  <toasts.ToastList/>
  <tooltips.Tooltips/>
}

// Goes around what someone sees before they're in.
pub view Entrance(children: view()) {
  <main class="flow narrow entrance">
    <hgroup>
      <p class="wordmark"><Icon name={icons.stamp}/>"Piecemark"</p>
      <p>"One mark for each shape, and a plan for the steel that's already cut."</p>
    </hgroup>
    children()
  </main>
}

pub view EntranceLayout(children: view()) in Layout { <Entrance>children()</Entrance> }

pub table role_title(role: Role) -> Str {
  :waiting => "No role yet"
  :shop    => "Shop worker"
  :drafter => "Drafter"
  :checker => "Checker"
  :admin   => "Admin"
}

// An input and its label. If what's typed is refused, Stet puts the reason after the label, inside
// the div.
pub view Field(label: Str, ...input) {<div><label>{label} <input .../></label></div>}
