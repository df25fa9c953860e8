// What the screens share.
import avatar { Avatar }
import form_state
import icons { Icon }
import router
import widgets/dialog { AlertDialog }
import widgets/menus
import widgets/toasts
import ../../src/account
import ../../src/introductions
import ./sign_in { SignInAgain }

// Goes around every screen, including those that a visitor sees.
pub view Layout(children: view()) {
  <title>"Second Source"</title>
  if Server.session_ended { <SignInAgain/> }

  // An invisible screen keeps its typing and its scroll position.
  <div class.signed-out={Server.session_ended}>
    children()
    <dialog.ConfirmDialog/>
    <toasts.ToastList/>
  </div>

  // The last title wins, and the screen's may be private.
  if Server.session_ended { <title>"Sign in again"</title> }
}

// Goes around the screens that need an account.
pub view Shell(children: view()) in Layout {
  live me = await Server.account.me()
  live waiting = await Server.introductions.waiting_count()

  task live { await Server.follow_changes() }

  <div class="shell">
    <header>
      <a class="brand" href="/"><Icon name={icons.split}/>"Second Source"</a>
      <nav>
        <NavLink href="/" section="claims"><Icon name={icons.quote}/>"Claims"</NavLink>
        <NavLink href="/requests" section="requests">
          <Icon name={icons.handshake}/>
          "Requests"
          if @waiting > 0 { <span class="badge" title="Waiting">"{@waiting}"</span> }
        </NavLink>
        <NavLink href="/experts" section="experts"><Icon name={icons.users}/>"Experts"</NavLink>
        <NavLink href="/sources" section="sources"><Icon name={icons.library}/>"Sources"</NavLink>
        <NavLink href="/compare" section="compare">
          <Icon name={icons.git_compare}/>"Compare"
        </NavLink>
      </nav>
      <AccountMenu me={@me}/>
    </header>
    <main class="flow">children()</main>
  </div>
}

// Goes around a form that needs no account.
pub view Doorway(children: view()) in Layout { <main class="flow narrow">children()</main> }

view NavLink(section: Str, children: view(), ...a) {
  live is_current = (router.segments().first() else "claims") == section

  <a aria-current={if @is_current { "page" }} ...>
    children()
  </a>
}

view AccountMenu(me: account.Me) {
  <menus.Menu class="ghost" aria-label="Account menu">
    view label() {
      <Avatar name={me.name}/> <span class="wide-only">{me.name}</span>
    }
    <menus.MenuLink href="/account">"Your account"</menus.MenuLink>
    if me.is_editor { <menus.MenuLink href="/people">"People"</menus.MenuLink> }
    <menus.MenuItem on.click={Server.sign_out("/")}>"Sign out"</menus.MenuItem>
  </menus.Menu>
}

// An input and its label. If what's typed is refused, Stet puts the reason after the label, inside
// the div.
pub view Field(label: Str, ...input) {<div><label>{label} <input .../></label></div>}

// For an address that will be saved. Chromium rewrites what's typed in a field of the type "email",
// so that straße.example becomes strasse.example, which is another domain.
pub view AddressField(label: Str, ...Field) {
  <Field
    label={label}
    inputmode="email"
    autocomplete="off"
    autocapitalize="none"
    spellcheck="false"
    data-never-store=""
    ...
  />
}

// Asks before a link, Back or a reload leaves a form that has changes. The page would only bring
// back its text, and not what was picked.
pub view LeaveWarning(form_id: Str) {
  task ask {
    run while form_state.is_dirty(form_id)

    await router.ask_before_leaving("Leave without saving?")
  }
}

// A dialog that holds a form. Escape also closes a picker's list, and so is easily pressed once too
// often. It asks first if the form has changes.
pub view FormDialog(form_id: Str, on.close, children: view(), ...AlertDialog) {
  action escape() {
    skip if running

    if not form_state.is_dirty(form_id)
        or await dialog.confirm(
          "Discard your changes?",
          accept: "Discard",
          decline: "Keep editing",
          is_destructive: true,
        ) {
      await on.close()
    }
  }

  <AlertDialog class="form-dialog" on.close={escape()} ...>children()</AlertDialog>
}
