import test_tabs { css, open_tab }
import ../reading { start_watch }

with test_tabs

// A browser takes these for Alaska and Bangladesh.
test "a station in Puerto Rico or Britain can't start on another country's clock" {
  tab = open_tab("/")
  start_watch(tab, "Ines", zone: each("AST", "BST"))
  expect tab.texts(css(".clock strong")) == ["Mon 14 Sep, 11:00"]
  expect tab.has_text(css("form .alert"), "pick its zone")
}
