import test_tabs
import ./helpers { open_game }

with test_tabs

test "leaving the tab pauses a ride, but not the title" {
  tab = open_game()
  tab.hide()
  tab.show()
  tab.click("Mount up")
  tab.hide()
  tab.show()
  expect tab.is_visible("The House is grazing")
}

test "the page survives being clicked at random" {
  set_time_limit(2m)
  tab = open_game()
  expect tab.run_random_steps(30) succeeds
}
