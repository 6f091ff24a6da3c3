// This uses the real speaker. site/test/listen.mjs measures its sound.
import test_tabs { becomes_true, open_tab }
import ../helpers { editor }

with test_tabs

test "the browser's own audio plays a tune to its end" {
  tab = open_tab("/")
  tab.type(editor, "C/24 R D")
  tab.click("Play")
  expect tab.is_visible("Stop")
  expect becomes_true(2s, () => tab.is_visible("Play"))
}
