import ./samples { sample, sample_day }

fn bookmark_at(figures_met: Size) -> Bookmark {
  Bookmark { number: 1, day: sample_day, seed: 5, figures_met, holder: "a tab" }
}

fn place_of(plan: Str, figures_met: Size) -> Text {
  left = Unfinished.of(bookmark_at(figures_met), Kept.of(sample(plan))) else return "none"
  "{if left.is_at_verdict() { "verdict" } else { "stopped" }} at level {left.level()}"
}

test place_of {
  "", 1                  => "stopped at level 0"
  "+", 1                 => "verdict at level 0"
  "++", 2                => "verdict at level 0"
  "++", 3                => "stopped at level 1"
  "++-+", 4              => "verdict at level 1"
  "", 0                  => "none"
  "", 2                  => "none"
  "++", 1                => "none"
  "++", 4                => "none"
  "---", 3               => "none"
  "---", 4               => "none"
  "++++++++++++++++", 16 => "none"
}

test "a bookmark from another outing doesn't fit" {
  other = each(sample("+", seed: 6), sample("+", day: Date { year: 2027, month: 1, day: 1 }))
  expect Unfinished.of(bookmark_at(1), Kept.of(other)) is none
  expect Unfinished.of(Bookmark { ..bookmark_at(1), seed: -1 }, none) is none
}
