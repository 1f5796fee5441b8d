import test_tabs { becomes_true, css }
import ./helpers { copy_label, enter_forest, play_outing }

// Refuses the first request, and grants the rest.
shared type WaryCopier { has_refused: Bool = false }

WaryCopier is Copier {
  fn copy_text(edit self, _text: Str) -> Copier.copy_text {
    if replace(edit @has_refused, true) { :copied } else { :refused }
  }
}

test "a link that the browser won't copy is shown instead, until a later try works"
    with test_tabs, Copier = WaryCopier {} {
  tab = enter_forest()
  play_outing(tab, "-")
  expect tab.count(css(".threshold input")) == 0

  tab.click(copy_label)
  expect becomes_true(1s, () => tab.count(css(".threshold input")) == 1)
  link = tab.value("The browser wouldn't copy it, so here it is")
  expect link.starts_with("http") and link.ends_with("/?forest=7")
  expect not tab.is_visible("Link copied")

  tab.click(copy_label)
  expect becomes_true(1s, () => tab.is_visible("Link copied"))
  expect tab.count(css(".threshold input")) == 0
}
