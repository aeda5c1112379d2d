import test_tabs { css, open_tab }

with test_tabs

test "the almanac gives each season's wind" {
  tab = open_tab("/")
  expect tab.texts(css(".seasons small"))
    == ["Strong west wind", "Strong west wind", "Strong north wind", "Steady north-west wind"]
  expect tab.attribute(css(".seasons button:nth-child(3) .vane"), "style") is some(style)
    and style.contains(" 90deg")
}
