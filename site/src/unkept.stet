// The word that the outing in this tab, or the best, isn't being saved.
import ./best
import ./journal

pub view Unkept() {
  if journal.has_failed or best.has_failed {
    what = if journal.has_failed { "this outing" } else { "your best" }
    <small class="notice unkept" role="alert">
      "This browser won't save, so {what} isn't being kept."
    </small>
  }
}
