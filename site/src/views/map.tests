import test_tabs { open_tab }
import ../helpers { run_to, text_of }

with test_tabs

test "the map names a room for 20 days after it's discovered" {
  set_time_limit(120s)
  tab = open_tab("/")
  tab.click("Ask the foreman")
  run_to(tab, 0)
  for (day, names) in [
    (129, "Camel stalls; Fodder store; Well house"),
    (130, "Fodder store; Well house"),
    (147, "Well house"),
    (148, ""),
  ] {
    tab.type("Day", "{day}")
    expect text_of(tab, ".news") == names
  }
}
