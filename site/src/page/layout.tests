import test_tabs { BoundingBox, BrowserTab, becomes_true, css, open_tab, wait }
import ../cues
import ../examples
import ../helpers { SilentSpeaker, editor, lit_text, open_window }
import ../score { Score }
import ./speaker { Speaker }

with test_tabs, Speaker = SilentSpeaker {}

test "the page fits a small phone, with both panes in view" {
  tab = open_window(320, 640, true)
  expect not tab.overflows_horizontally(css("html, .toolbar, .text-pane, .music-pane"))
  expect tab.bounding_box(editor).y < tab.bounding_box(css(".sheet")).y < 400.0
}

test "the panes are stacked in a narrow window, unless it's low and at least 480 wide" {
  tab = open_tab("/")
  for (width, height, is_stacked) in [
    (480, 599, false), (479, 599, true), (799, 599, false), (799, 600, true), (800, 599, false),
  ] {
    tab.resize(width, height)
    (text, music) = (tab.bounding_box(css(".text-pane")), tab.bounding_box(css(".music-pane")))
    expect (text.y + text.height <= music.y) == is_stacked
    expect (text.x + text.width <= music.x) != is_stacked
  }
}

test "the panes go back to their own sizes when they're stacked or unstacked" {
  tab = open_tab("/")
  tab.press_in(css("main [role=separator]"), "end")
  expect tab.bounding_box(css(".text-pane")).width > 800.0
  tab.resize(1280, 500)
  expect tab.bounding_box(css(".text-pane")).width > 800.0
  tab.resize(667, 375)
  expect tab.bounding_box(css(".text-pane")).width == 270.0
  tab.resize(768, 1024)
  expect tab.bounding_box(css(".text-pane")).height == 300.0
  tab.resize(1024, 768)
  expect tab.bounding_box(css(".text-pane")).width == 450.0
}

// Scrolling goes by whole pixels.
fn is_inside(inner: BoundingBox, outer: BoundingBox) -> Bool {
  outer.x - 1.0 <= inner.x
    and inner.x + inner.width <= outer.x + outer.width + 1.0
    and outer.y - 1.0 <= inner.y
    and inner.y + inner.height <= outer.y + outer.height + 1.0
}

// Each of `parts` is in the window, and isn't cut off by any of the `frames` that it scrolls in.
fn check_in_sight(tab: BrowserTab, parts: Str, frames: Str) {
  edges = tab.bounding_boxes(css(".app, main, {frames}"))
  expect tab.bounding_boxes(css(parts)).filter(part => not edges.all(edge => is_inside(part, edge)))
    == []
}

fn check_can_be_followed(tab: BrowserTab) {
  line = ".sheet svg:nth-child(1 of :has(.lit))"
  check_in_sight(tab, "{line} :is([data-mark=staff_line], .lyric, .lit path)", ".stand")
  check_in_sight(tab, ".lit_note", ".text-pane, .editor")
  check_in_sight(tab, ".transport > *", ".music-pane > footer")
  expect tab.is_visible("Stop")
  stand = tab.bounding_box(css(".stand"))
  expect not tab.bounding_boxes(css(".transport > *, .inspector")).any(box => box.overlaps(stand))
}

const sideways = [(667, 375, true), (740, 360, true), (667, 500, true), (683, 384, false)]

test "on a phone that's held sideways, both panes show each note as it's played" {
  set_time_limit(240s)
  (width, height, has_touch) = each(sideways)
  tab = open_window(width, height, has_touch)
  tab.click("Play")
  wait(100ms)
  for cue in cues.cues_from(Score(examples.amazing_grace), 0) {
    expect tab.count(css(".lit[data-note='{cue.note}']")) > 0
    check_can_be_followed(tab)

    // One of the notes is tied over a line break.
    check_in_sight(tab, ".sheet svg:has(.lit) :is([data-mark=staff_line], .lyric)", ".stand")
    wait(cue.end - cue.start)
  }
}

test "every setting can be reached on a phone that's held sideways" {
  set_time_limit(120s)
  (width, height, has_touch) = each(sideways)
  tab = open_window(width, height, has_touch)
  expect not tab.overflows_horizontally(css("html, .text-pane, .settings, .music-pane"))
  for setting in ["Up a semitone", "Title", "Clef", "Courtesy signs", "Key", "Time", "Pickup"] {
    tab.focus(setting)
    check_in_sight(tab, ".settings :focus", ".text-pane")
  }
}

test "turning a phone doesn't stop it playing, and the next note is in sight" {
  tab = open_window(375, 667, true)
  tab.tap("Play")
  wait(20_100ms)
  tab.resize(667, 375)
  before = lit_text(tab)
  expect becomes_true(2s, () => lit_text(tab) != before)
  check_can_be_followed(tab)
  expect Speaker.reset.calls.size == 1
}

// These include the sizes on either side of each change of layout.
const widths = [360, 479, 480, 568, 667, 740, 799, 800, 932, 1280]
const heights = [320, 375, 440, 500, 560, 599, 600, 640, 800]

test "playback can be followed in a window of any shape, as it's resized" {
  set_time_limit(240s)
  tab = open_window(1280, 800, each(true, false))
  tab.click("Play")
  for width in widths {
    for height in heights {
      // An upright phone this short has no room for both panes.
      if width < 480 and height < 600 { continue }
      tab.resize(width, height)
      before = tab.attribute(css(".lit_note"), "data-start")
      while tab.is_visible("Stop") and tab.attribute(css(".lit_note"), "data-start") == before {
        wait(300ms)
      }

      if tab.is_visible("Play") { tab.click("Play") }
      check_can_be_followed(tab)
    }
  }
}
