// What goes around the screens.
import avatar { Avatar }
import icons { Icon }
import router
import widgets/toasts
import ../../src/account
import ./sign_in { SignInAgain }

// Goes around every screen.
pub view Layout(children: view()) {
  <title>"A Roof for a Room"</title>
  if Server.session_ended { <SignInAgain/> }

  // An invisible screen keeps its typing and its scroll position.
  <div class.signed-out={Server.session_ended}>
    children()
    <toasts.ToastList/>
  </div>

  // The last title wins, and the screen's may be private.
  if Server.session_ended { <title>"Sign in again"</title> }
}

// Goes around the screens that need no account.
pub view Plain(children: view()) in Layout { <main class="flow narrow">children()</main> }

// Goes around the screens that need an account.
pub view Shell(children: view()) in Layout {
  live name = await Server.account.my_name()
  live is_officer = await Server.account.is_officer()

  task live { await Server.follow_changes() }

  <div class="shell">
    <header>
      <a class="brand" href="/"><Icon name={icons.house_heart}/>"A Roof for a Room"</a>
      if @is_officer { <OfficeLinks/> } else { <OwnerLinks/> }
      <div class="row">
        <a class="row account-link" href="/account" aria-label="Your account">
          <Avatar name={@name}/>
          <span class="wide-only">{@name}</span>
        </a>
        // This waits for unfinished saves itself, and holds even if the tab is closed meanwhile.
        <button class="ghost small" on.click={Server.sign_out("/")}>"Sign out"</button>
      </div>
    </header>
    <main class="flow">children()</main>
  </div>
}

view OfficeLinks() {
  <nav class="office-links">
    <a href="/" aria-current={current("")}><Icon name={icons.list_ordered}/>"Board"</a>
    <a href="/offers" aria-current={current("offers")}><Icon name={icons.house}/>"Offers"</a>
    <a href="/shelter" aria-current={current("shelter")}>
      <Icon name={icons.bed_double}/>"Shelter"
    </a>
    <a href="/households" aria-current={current("households")}>
      <Icon name={icons.contact}/>"Households"
    </a>
    <a href="/budget" aria-current={current("budget")}><Icon name={icons.wallet}/>"Budget"</a>
    <a href="/people" aria-current={current("people")}><Icon name={icons.users}/>"People"</a>
  </nav>
}

view OwnerLinks() {
  <nav>
    <a href="/" aria-current={current("") else current("offers")}>
      <Icon name={icons.house}/>"My offers"
    </a>
    <a href="/new" aria-current={current("new")}><Icon name={icons.plus}/>"New offer"</a>
  </nav>
}

fn current(section: Str) -> Literal? {
  if (router.segments().first() else "") == section { "page" } else { none }
}

// An input with its label and a hint. If what's typed is refused, Stet puts the reason after the
// label, inside the div.
pub view Field(label: Str, hint: Str = "", ...input) {
  <div>
    <label>
      {label}
      <input aria-label={label} .../>
      if not hint.is_empty() { <small>{hint}</small> }
    </label>
  </div>
}
