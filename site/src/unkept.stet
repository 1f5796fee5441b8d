// The word that the outing in this tab isn't being saved.
import ./journal

pub view Unkept() {
  if journal.has_failed {
    <small class="notice unkept" role="alert">
      "This browser won't save, so this outing isn't being kept."
    </small>
  }
}
