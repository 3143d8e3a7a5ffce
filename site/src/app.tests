// The page as a newcomer first meets it. page_tests/ has the tests of each of its rules.
import test_tabs { open_tab, wait }
import ./test_helpers/hands { leap_with_space }
import ./test_helpers/reading { advice, figures }

test "the first leap in README.md goes as it's shown there" with test_tabs {
  set_time_limit(120s)
  tab = open_tab("/")
  tab.click("Play First Thaw")
  leap_with_space(tab)
  wait(1s)
  expect figures(tab) == ["6 kg", "1 / 8", "3 of 3", "Pip is waiting"]
  expect tab.is_enabled("Take back")
  expect advice(tab) == "She faces outward as the floe turns. A quick tap turns it the other way."
}
