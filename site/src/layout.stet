// What the screens share.
import avatar { Avatar }
import icons { Icon }
import router
import widgets/dialog
import widgets/toasts
import ../../src/account
import ../../src/claim_lists
import ./sign_in { SignInAgain }

// Goes around every screen.
pub view Layout(children: view()) {
  <title>"Home Charging"</title>
  if Server.session_ended { <SignInAgain/> }

  // An invisible screen keeps its typing and its scroll position.
  <div class.signed-out={Server.session_ended}>
    children()
    <dialog.ConfirmDialog/>
    <toasts.ToastList/>
  </div>

  // The last title wins, and the screen's may be private.
  if Server.session_ended { <title>"Sign in again"</title> }
}

// Goes around the screens that don't need an account.
pub view Lobby(children: view()) {
  <main class="flow lobby">
    <p class="lobby-brand"><Icon name={icons.plug_zap}/>"Home Charging"</p>
    <p class="lobby-line muted">"Get repaid for charging the company car at home."</p>
    children()
  </main>
}

// Goes around the screens that do.
pub view Shell(children: view()) in Layout {
  live me = await Server.account.me()
  live to_do = await Server.claim_lists.to_do()

  task live { await Server.follow_changes() }

  <div class="shell">
    <header class="dark night-sky">
      <a class="brand" href="/"><Icon name={icons.plug_zap}/>"Home Charging"</a>
      <nav>
        if @me.is_clerk {
          <NavLink section="review" count={@to_do.to_review}>
            <Icon name={icons.clipboard_check}/>"Review"
          </NavLink>
        }
        <NavLink section="claims" count={@to_do.to_correct} is_exact={@me.is_clerk}>
          <Icon name={icons.receipt_text}/>"My claims"
        </NavLink>
        if @me.is_clerk {
          <NavLink section="prices"><Icon name={icons.chart_column}/>"Prices"</NavLink>
          <NavLink section="chargers"><Icon name={icons.plug}/>"Chargers"</NavLink>
          <NavLink section="tariffs"><Icon name={icons.house}/>"Tariffs"</NavLink>
          <NavLink section="payroll"><Icon name={icons.banknote}/>"Payroll"</NavLink>
          <NavLink section="people"><Icon name={icons.users}/>"People"</NavLink>
        }
      </nav>
      <a class="row account-link" href="/account" aria-label="Your account">
        <Avatar name={@me.name}/>
        <span class="account-name">{@me.name}</span>
      </a>
    </header>
    <main class="flow">children()</main>
  </div>
}

// With `is_exact`, the screens under the section don't count as part of it.
view NavLink(section: Str, children: view(), count: Int = 0, is_exact: Bool = false) {
  live path = router.segments()
  live is_current = @path.first() == section and (@path.size == 1 or not is_exact)

  <a href="/{section}" aria-current={if @is_current { "page" }}>
    children()
    if count > 0 { <span class="badge">"{count}"</span> }
  </a>
}

pub view BackLink(children: view(), ...a) {
  <a class="back-link" ...><Icon name={icons.arrow_left}/> children()</a>
}

// An input and its label. If what's typed is refused, Stet puts the reason after the label, inside
// the div.
pub view Field(label: Str, ...input) {<div><label>{label} <input .../></label></div>}
