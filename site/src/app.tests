import test_tabs { css, open_tab }
import ./helpers { count_marks, editor }

with test_tabs

test "the page opens on an example, and redraws it as it's typed over" {
  tab = open_tab("/")
  expect tab.texts(css(".sheet h2")) == ["Amazing Grace"]
  tab.type(editor, "D G2 F A R2")
  expect ["black_head", "half_head", "natural", "quarter_rest", "bar_line"].map(
    name => count_marks(tab, name)
  ) == [3, 1, 1, 2, 3]
}

test "with no notes, there's an empty staff and an invitation" {
  tab = open_tab("/")
  tab.type(editor, "")
  expect count_marks(tab, "staff_line") == 5 and tab.count(css(".note")) == 0
  expect tab.has_text(css(".sheet"), "Type a few notes")
}
