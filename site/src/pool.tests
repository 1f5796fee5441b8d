import ./samples { played }

// The plans are in the order that they were played.
fn pool_of(plans: [Str]) -> Pool { Pool.of(plans.reversed().map(plan => played(plan))) }

fn need_of(plans: [Str]) -> Text { pool_of(plans).usual_need()?.label() else "none" }

fn rates_of(plans: [Str]) -> List<Text> {
  pool_of(plans).rates.map(rate => "{rate.found} of {rate.tried}")
}

test "the usual need takes three outings, and is rounded up" {
  expect need_of([]) == "none" and need_of(["++---", "++++---"]) == "none"
  plans = ["++---", "++++---", "+-+++--"]
  expect rates_of(plans)[..4] == ["7 of 8", "3 of 8", "0 of 3", "0 of 0"]
  expect need_of(plans) == "88%"
}

test need_of {
  ["++++", "++++", "++++"]                      => "70% or less"
  ["---", "---", "---"]                         => "none"
  ["-++--", "-++--", "-++--"]                   => "100%"
  ["+", "+", "+"]                               => "none"
  ["+", "+", "++"]                              => "100% or less"
  ["++-", "++-", "++-"]                         => "100% or less"
  ["++-", "++-", "++--"]                        => "90%"
  ["++++++++++++++++", "++++++++++++++++", "-"] => "8% or less"
}

test "the deepest held level counts, even below one that isn't held" {
  plans = ["++--++++-", "++-+++++--", "++---"]
  expect rates_of(plans)[1..4] == ["4 of 10", "4 of 4", "1 of 4"]
  expect need_of(plans) == "44%"
}

test "only the latest ten outings are pooled" {
  plans = ["++++++"] + List.filled(10, "++---")
  expect rates_of(plans)[..3] == ["20 of 20", "0 of 30", "0 of 0"] and need_of(plans) == "90%"
  expect rates_of(plans[..10])[2] == "2 of 2"
}

type Tries = Int where 4 <= it <= 60

test "the need is the first whole share at which the line between two levels reaches two thirds" (
  tried: Tries,
  next_tried: Tries,
) {
  for level in 0..level_count - 1 {
    (high, low) = (share_at(level), share_at(level + 1))
    for found in (2 * tried + 2) / 3..=tried {
      for next_found in 0..(2 * next_tried + 2) / 3 {
        // The rate at a share is the two levels' rates, weighted by how near it is to each.
        var share = low
        while 3 * (found * next_tried * (share - low) + next_found * tried * (high - share))
            < 2 * tried * next_tried * (high - low) {
          share += 1
        }

        next = Rate { found: next_found, tried: next_tried }
        expect crossing(level, Rate { found, tried }, next) == share
      }
    }
  }
}
