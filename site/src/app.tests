import test_tabs { wait }
import ./helpers { enter_at, open_with, wait_for_stop }

with test_tabs

test "a link that names no real forest still opens one" {
  wait_for_stop(enter_at("/?forest={each("moss", "-3", "99999999999999999999999")}"))
}

test "clicking about at random breaks nothing" {
  set_time_limit(2m)
  tab = open_with([])
  for _ in 0..8 {
    tab.run_random_steps(6)
    wait(3s)
  }
}
