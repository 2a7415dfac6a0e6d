// What the screens share.
import avatar { Avatar }
import icons { Icon }
import router
import widgets/dialog
import widgets/toasts
import widgets/tooltips
import ../../src/account
import ./sign_in { SignInAgain }

// Goes around every screen.
pub view Layout(children: view()) {
  <title>"Enough for Next Week"</title>
  if Server.session_ended { <SignInAgain/> }

  // An invisible screen keeps its typing and its scroll position.
  <div class.signed-out={Server.session_ended}>
    children()
    <dialog.ConfirmDialog/>
    <toasts.ToastList/>
    <tooltips.Tooltips/>
  </div>

  // The last title wins, and the screen's may be private.
  if Server.session_ended { <title>"Sign in again"</title> }
}

// Goes around the forms that need no account.
pub view Narrow(children: view()) in Layout {
  <main class="flow narrow">children()</main>
}

// Goes around the screens that need an account.
pub view Shell(children: view()) in Layout {
  live me = await Server.account.me()
  live is_staff = @me.role is not :student

  task live { await Server.follow_changes() }

  <div class="shell">
    <header>
      <a class="brand" href="/"><Icon name={icons.flask_conical}/>"Enough for Next Week"</a>
      <nav>
        <a href="/" aria-current={if is_at("") { "page" }}>
          if @is_staff {
            <Icon name={icons.scale}/>"Queue"
          } else {
            <Icon name={icons.notebook_pen}/>"My notebook"
          }
        </a>
        if @is_staff {
          <a href="/class" aria-current={if is_at("class") or is_at("students") { "page" }}>
            <Icon name={icons.test_tubes}/>"Class"
          </a>
        }
        <a href="/course" aria-current={if is_at("course") { "page" }}>
          <Icon name={icons.route}/>"Course"
        </a>
        if @is_staff {
          <a href="/people" aria-current={if is_at("people") { "page" }}>
            <Icon name={icons.users}/>"People"
          </a>
        }
      </nav>
      <div class="row">
        <a class="person" href="/account" aria-label="Your account" data-tip="Your account">
          <Avatar name={@me.name}/>
          <span class="wide-only">{@me.name}</span>
        </a>
        <button
          class="ghost icon"
          aria-label="Sign out"
          data-tip="Sign out"
          on.click={Server.sign_out("/")}
        >
          <Icon name={icons.log_out}/>
        </button>
      </div>
    </header>
    <main class="flow">children()</main>
  </div>
}

fn is_at(section: Str) -> Bool { (router.segments().first() else "") == section }
