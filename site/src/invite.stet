// A link that sets a friend the same figures.
import browser
import icons { Icon }

type Stage = offered | copied | refused

pub view Invite(seed: Int) {
  var stage = Stage.offered
  var link = "{window.location.origin}{window.location.pathname}?forest={seed}"

  fn copy_link() {
    @stage = if await Clipboard.write(@link) { :copied } else { :refused }
  }

  <button aria-live="polite" on.click={await copy_link()}>
    if @stage == :copied {
      <Icon name={icons.check}/>"Link copied"
    } else {
      <Icon name={icons.link}/>"Copy a link to these figures"
    }
  </button>
  if @stage == :refused {
    <label>"The browser wouldn't copy it, so here it is" <input readonly value={@link}/></label>
  }
}
