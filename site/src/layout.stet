// What the screens share.
import avatar { Avatar }
import icons { Icon }
import router
import widgets/dialog
import widgets/toasts
import ../../src/account
import ../../src/trial
import ./pod { Pod }
import ./sign_in { SignInAgain }
import ./wording

// Goes around every screen.
pub view Layout(children: view()) {
  live is_trial = await Server.trial.is_shown()

  <title>{wording.association}</title>
  if @is_trial { <p class="trial">{wording.trial}</p> }
  if Server.session_ended { <SignInAgain/> }

  // An invisible screen keeps its typing and its scroll position.
  <div class.signed-out={Server.session_ended}>children()</div>
  <dialog.ConfirmDialog/>
  <toasts.ToastList/>

  // The last title wins, and the screen's may be private.
  if Server.session_ended { <title>"Sign in again"</title> }
}

// Goes around the screens that need no account.
pub view Lobby(children: view()) in Layout { <main class="flow narrow">children()</main> }

// Goes around the members' screens.
pub view Shell(children: view()) in Layout {
  live profile = await Server.account.profile()
  live section = router.segments().first() else "sales"

  task live { await Server.follow_changes() }

  <div class="shell">
    <header>
      <a class="brand" href="/"><Pod/>"Cardamom Hills"</a>
      <nav>
        <a href="/" aria-current={if @section == "sales" { "page" }}>
          <Icon name={icons.gavel}/>
          "Sales"
        </a>
        if @profile.role is :secretary {
          <a href="/people" aria-current={if @section == "people" { "page" }}>
            <Icon name={icons.users}/>
            "Members"
          </a>
        }
        <a href="/rules"><Icon name={icons.scroll_text}/>"Rules"</a>
      </nav>
      <div class="row">
        <a class="whoami" href="/account" aria-label="Your account">
          <Avatar name={@profile.name}/>
          <span class="wide-only">{@profile.name} <small>{@profile.role.title}</small></span>
        </a>
        <button class="ghost small" on.click={Server.sign_out("/")}>"Sign out"</button>
      </div>
    </header>
    <main class="flow">children()</main>
  </div>
}

// An input and its label. If what's typed is refused, Stet puts the reason after the label, inside
// the div.
pub view Field(label: Str, hint: Str = "", ...input) {
  <div>
    <label>{label} <input .../></label>
    if not hint.is_empty() { <small class="muted">{hint}</small> }
  </div>
}
