// What the screens share.
import avatar { Avatar }
import icons { Icon }
import router
import widgets/dialog
import widgets/toasts
import ../../src/overview
import ./sign_in { SignInAgain }

// Goes around every screen.
pub view Layout(children: view()) {
  <title>"Fossil Trait Review"</title>
  if Server.session_ended { <SignInAgain/> }

  // An invisible screen keeps its typing and its scroll position.
  <div class.signed-out={Server.session_ended}>children()</div>

  // The last title wins, and the screen's may be private.
  if Server.session_ended { <title>"Sign in again"</title> }
}

// Goes around the screens that a visitor may use.
pub view VisitorLayout(children: view()) in Layout { <main class="flow narrow">children()</main> }

// Goes around the screens that need an account.
pub view Shell(children: view()) in Layout {
  live team = await Server.overview.get()

  task live { await Server.follow_changes() }

  <div class="shell">
    <header>
      <a class="brand" href="/"><Icon name={icons.feather}/>"Fossil Trait Review"</a>
      <nav>
        <SectionLink href="/"><Icon name={icons.grid_3x3}/>"Table"</SectionLink>
        <SectionLink href="/trees"><Icon name={icons.git_fork}/>"Trees"</SectionLink>
        <SectionLink href="/corrections">
          <Icon name={icons.microscope}/>
          <span>
            "Corrections"
            if @team.to_review > 0 {
              " " <span class="badge primary" title="For you to review">"{@team.to_review}"</span>
            }
          </span>
        </SectionLink>
        <SectionLink href="/history"><Icon name={icons.layers}/>"History"</SectionLink>
        if @team.is_lead {
          <SectionLink href="/people"><Icon name={icons.users}/>"People"</SectionLink>
        }
      </nav>
      <div class="row">
        <a class="row me" href="/account" aria-label="Your account">
          <Avatar name={@team.my_name}/>
          <span class="wide-only">{@team.my_name}</span>
        </a>
        <button
          class="ghost icon"
          aria-label="Sign out"
          title="Sign out"
          on.click={Server.sign_out("/")}
        >
          <Icon name={icons.log_out}/>
        </button>
      </div>
    </header>
    <main class="flow">children()</main>
  </div>
  <dialog.ConfirmDialog/>
  <toasts.ToastList/>
}

view SectionLink(href: Href, children: view()) {
  live section = router.segments().first() else ""
  live path: Text = "/{@section}"

  <a href={href} aria-current={if "{href}" == @path { "page" }}>
    children()
  </a>
}

// An input and its label. If what's typed is refused, Stet puts the reason after the label, inside
// the div.
pub view Field(label: Str, ...input) {<div><label>{label} <input .../></label></div>}
