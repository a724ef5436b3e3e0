import test_tabs
import ./helpers { open_game }

with test_tabs

test "the page survives being clicked at random" {
  set_time_limit(2m)
  tab = open_game()
  expect tab.run_random_steps(30) succeeds
}
