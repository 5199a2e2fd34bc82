import test_tabs { css, open_tab }

with test_tabs

test "the tool in hand is the one that's pressed, and its shortcut swaps both ways" {
  tab = open_tab("/")
  for tool in ["Pick", "Cross out", "Pick"] {
    expect tab.texts(css(".segmented [aria-pressed=true]")) == ["{tool}"]
    tab.press("x")
  }
}
