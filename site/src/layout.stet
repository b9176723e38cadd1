// What the screens share.
import avatar { Avatar }
import drafts
import icons { Icon }
import router
import widgets/dialog
import widgets/toasts
import widgets/tooltips
import ../../src/account
import ./sign_in { SignInAgain }

// Goes around every screen.
pub view Layout(children: view()) {
  <title>"Course Permissions"</title>
  if Server.session_ended { <SignInAgain/> }

  // An invisible screen keeps its typing and its scroll position.
  <div class.signed-out={Server.session_ended}>children()<drafts.UnsavedDrafts/></div>

  // The last title wins, and the screen's may be private.
  if Server.session_ended { <title>"Sign in again"</title> }
}

// Goes around the screens that need no account.
pub view Doorway(children: view()) in Layout { <main class="flow narrow">children()</main> }

// Goes around the screens that need an account.
pub view Shell(children: view()) in Layout {
  live me = await Server.account.me()

  task live { await Server.follow_changes() }

  <div class="shell">
    <header>
      <a class="brand" href="/"><span class="flag"></span>"Course Permissions"</a>
      <nav>
        if @me.is_planner {
          <NavLink section="courses"><Icon name={icons.route}/>"Courses"</NavLink>
          <NavLink section="answers"><Icon name={icons.calendar_check}/>"Answers"</NavLink>
          <NavLink section="map"><Icon name={icons.map}/>"Map"</NavLink>
          <NavLink section="people"><Icon name={icons.users}/>"People"</NavLink>
        }
        if @me.has_land or not @me.is_planner {
          <NavLink section="requests"><Icon name={icons.inbox}/>"Requests"</NavLink>
          <NavLink section="land"><Icon name={icons.trees}/>"My land"</NavLink>
        }
      </nav>
      <div class="row">
        <a class="row account" href="/account" aria-label="Your account">
          <Avatar name={@me.name}/>
          <span class="wide-only">{@me.name}</span>
        </a>
        <button
          class="ghost icon"
          aria-label="Sign out"
          data-tip="Sign out"
          on.click={Server.sign_out("/")}
        >
          <Icon name={icons.log_out}/>
        </button>
      </div>
    </header>
    <main class="flow">children()</main>
  </div>
  <dialog.ConfirmDialog/>
  <toasts.ToastList/>
  <tooltips.Tooltips/>
}

view NavLink(section: Str, children: view()) {
  // Events are listed under Courses.
  live current = router.segments().first().map(it => if it == "events" { "courses" } else { it })

  <a href="/{section}" aria-current={if @current == section { "page" }}>
    children()
  </a>
}

// An input and its label. If what's typed is refused, Stet puts the reason after the label, inside
// the div.
pub view Field(label: Str, ...input) {<div><label>{label} <input .../></label></div>}
