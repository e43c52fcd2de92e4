// The frames that go around the screens.
import avatar { Avatar }
import icons { Icon }
import router
import widgets/dialog
import widgets/toasts
import ../../src/account
import ./sign_in { SignInAgain }

// Goes around every screen.
pub view Layout(children: view()) {
  <title>"Diamonds Out on Approval"</title>
  if Server.session_ended { <SignInAgain/> }

  // An invisible screen keeps its typing and its scroll position.
  <div class.signed-out={Server.session_ended}>
    children()
    <dialog.ConfirmDialog/>
    <toasts.ToastList/>
  </div>

  // The last title wins, and the screen's may be private.
  if Server.session_ended { <title>"Sign in again"</title> }
}

// Goes around the screens that a visitor can open.
pub view VisitorLayout(children: view()) in Layout { <Entrance>children()</Entrance> }

pub view Entrance(children: view()) {
  <div class="entrance">
    <aside>
      <Icon name={icons.gem}/>
      <p class="wordmark">"Diamonds Out on Approval"</p>
      <p>"Jewelers earn larger parcels by settling earlier ones on time."</p>
    </aside>
    <main class="stack">children()</main>
  </div>
}

// Goes around the screens that need an account.
pub view Shell(children: view()) in Layout {
  live name = await Server.account.my_name()
  live is_manager = await Server.account.is_manager()

  // One rep's parcel changes the room that's left for all the others. This also follows the clock,
  // so a parcel becomes overdue on a screen that's left open.
  task live { await Server.follow_changes() }

  <div class="shell side">
    <header>
      <a class="brand" href="/"><Icon name={icons.gem}/>"On Approval"</a>
      <nav>
        <NavLink href="/" section=""><Icon name={icons.calendar_clock}/>"Today"</NavLink>
        <NavLink href="/jewelers" section="jewelers"><Icon name={icons.store}/>"Jewelers"</NavLink>
        <NavLink href="/parcels" section="parcels"><Icon name={icons.package}/>"Parcels"</NavLink>
        <NavLink href="/ladder" section="ladder">
          <Icon name={icons.chart_no_axes_column_increasing}/>"Ladder"
        </NavLink>
        if @is_manager {
          <NavLink href="/people" section="people"><Icon name={icons.users}/>"People"</NavLink>
        }
      </nav>
      <div class="row whoami">
        <a href="/account" aria-label="Your account">
          <Avatar name={@name}/>
          <span class="wide-only">{@name}</span>
        </a>
        <button class="ghost icon end" aria-label="Sign out" on.click={Server.sign_out("/")}>
          <Icon name={icons.log_out}/>
        </button>
      </div>
    </header>
    <main class="flow">children()</main>
  </div>
}

view NavLink(section: Str, children: view(), ...a) {
  live is_current = (router.segments().first() else "") == section

  <a aria-current={if @is_current { "page" }} ...>
    children()
  </a>
}
