import test_tabs
import ./helpers { figures, open_corner, tell }

with test_tabs

test "after Resolve, a second Enter does nothing, and Tab goes on to the next card" {
  tab = open_corner()
  tell(tab, ["Open the lighthouse"])
  tab.focus("Resolve the lighthouse")
  tab.press("enter")
  tab.press("enter")
  expect figures(tab)[0] == "14"
  tab.press("tab")
  expect tab.is_focused("Open the marching crabs")
}
