// A link that sets a friend the same figures.
import browser
import icons { Icon }
import ./link { code_of }
import ./trail { Trail }

// The clipboard is behind a port of our own, since the one in a test's browser never refuses.
pub port Copier {
  copy_text(text: Str) within 1m -> copied | refused
}

pub data BrowserCopier {}

pub BrowserCopier is Copier {
  fn copy_text(self, text: Str) -> Copier.copy_text {
    claim (result is :copied) == (Clipboard.write(text) returned true)

    if await Clipboard.write(text) { :copied } else { :refused }
  }
}

// Takes the forest out of the address, so that neither a reload nor Back brings its figures again.
pub fn drop_from_address() {
  address = URL(window.location.href)
  address.search_params.delete("forest")
  window.history.replace_state(window.history.state, "", address)
}

type Stage = offered | copied | refused

// `defers_to` is the id of a button that matters more. This one is then drawn quietly, and hands
// the focus back to that.
pub view Invite(trail: Trail, defers_to: HtmlName? = none) {
  // Whatever scores a figure, moves an outing on or ends it can save, so copying does none of that.
  claim never uses Storage.set

  var stage = Stage.offered
  var link = "{window.location.origin}{window.location.pathname}?forest={code_of(trail)}"

  fn copy_link() {
    if defers_to is some(id) { Window.focus(id) }
    @stage = if await Copier.copy_text(@link) is :copied { :copied } else { :refused }
    if @stage == :refused { Window.scroll_into_view("link-by-hand") }
  }

  <button class.ghost={defers_to is not none} aria-live="polite" on.click={await copy_link()}>
    if @stage == :copied {
      <Icon name={icons.check}/>"Link copied"
    } else {
      <Icon name={icons.link}/>"Copy a link to these figures"
    }
  </button>
  if @stage == :refused {
    <label id="link-by-hand">
      "The browser wouldn't copy it, so here it is" <input readonly value={@link}/>
    </label>
  }
}
