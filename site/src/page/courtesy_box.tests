// The "Courtesy signs" box, from the settings to the sheet, the files and the songbook. The rules
// for the signs themselves are tested in music/accidentals.tests.
import codec
import test_tabs { BrowserTab, css, open_tab, role, wait }
import ../engraving/glyphs { Glyph }
import ../helpers {
  SilentSpeaker, copy_link, count_marks, editor, link_to, lit_text, note, open_song, open_window,
  played, saved_titles,
}
import ../music/key { Key }
import ../song { Song }
import ./speaker { Speaker }

with test_tabs, Speaker = SilentSpeaker {}

const box = "Courtesy signs"

fn sharps_and_naturals(tab: BrowserTab) -> (Int, Int) {
  (count_marks(tab, "sharp"), count_marks(tab, "natural"))
}

fn download(tab: BrowserTab) -> Text {
  tab.click("Share")
  tab.click("Download as SVG")
  tab.downloads().last()?.text() else panic("a file was downloaded")
}

test "the box takes a courtesy sign away and puts it back, and keeps the text and selection" {
  tab = open_song(Song { text: "F#4 F4" })
  tab.click(note(1))
  at_first = download(tab)
  expect tab.is_checked(box) and sharps_and_naturals(tab) == (1, 1)
  expect tab.has_text(css(".inspector"), "natural")

  tab.click(box)
  expect not tab.is_checked(box) and sharps_and_naturals(tab) == (1, 0)
  expect tab.texts(css(".inspector p")) == ["Bar 2: whole note."]
  expect tab.value(editor) == "F#4 F4" and lit_text(tab) == ["F4"]

  tab.click(css("label.courtesy"))
  expect tab.is_checked(box) and lit_text(tab) == ["F4"] and download(tab) == at_first
}

test "a tune sounds the same with courtesy signs and without" {
  tab = open_song(Song { text: "F#4 F4" })
  for _ in 0..2 {
    tab.click("Play")
    wait(6s)
    tab.click(box)
  }

  expect played().map(cue => cue.0) == [66, 65, 66, 65]
}

test "the printout and the SVG file follow the courtesy box" {
  text = "A B C' D' E' F#' G#' A' G' F' E' D' C' B A2"
  tab = open_song(Song { text, key: Key { mode: :minor } })
  for naturals in [2, 0] {
    expect sharps_and_naturals(tab) == (2, naturals)
    svg = download(tab)
    expect [Glyph.sharp, :natural].map(sign => svg.split_text(sign.outline).list().size - 1)
      == [2, naturals]
    tab.set_printing(true)
    expect sharps_and_naturals(tab) == (2, naturals) and not tab.is_visible(box)
    tab.set_printing(false)
    tab.click(box)
  }
}

test "unticking in the second pass of a repeat leaves it playing, on that pass" {
  (text, lit, pitches) = each(
    ("|: F4 G4 F#4 :|", "F4", "65 67 66 65 67 66"),
    ("|: F#4 [1 G4 A4 :| [2 F4", "F#4", "66 67 69 66 65"),
  )

  tab = open_song(Song { text, tempo: 60 })
  tab.click("Play")
  wait(13s)
  tab.click(box)
  expect sharps_and_naturals(tab) == (1, 0) and tab.is_visible("Stop") and lit_text(tab) == [lit]
  wait(20s)
  expect played().map(cue => "{cue.0}").join(" ") == pitches
  expect Speaker.reset.calls.size == 1
}

fn check_is_transposed_and_unticked(tab: BrowserTab) {
  expect tab.value(editor) == "G4 Gb4" and tab.value("Key") == "D♭ major"
  expect not tab.is_checked(box) and tab.count(css("[data-note='0'] [data-mark=natural]")) == 1
  expect tab.count(css(".note [data-mark=natural], .note [data-mark=flat]")) == 1
}

test "the courtesy box stays with its tune through transposing, a reload, a link and another tune" {
  set_time_limit(120s)
  tab = open_song(Song { title: "Quiz", text: "F#4 F4" })
  tab.click(box)
  tab.click("Up a semitone")
  check_is_transposed_and_unticked(tab)
  tab.reload()
  check_is_transposed_and_unticked(tab)

  check_is_transposed_and_unticked(open_tab(copy_link(tab), browser: "pupil"))

  for clicks in [["New"][..], ["Tunes", "Greensleeves"][..]] {
    for target in clicks { tab.click(target) }
    expect tab.is_checked(box)
    tab.click("Tunes")
    tab.click(role(:menuitemradio, "Quiz"))
    check_is_transposed_and_unticked(tab)
  }
}

test "unticking an example saves it, and another tab follows" {
  first = open_tab("/")
  first.click(box)
  second = open_tab("/")
  expect saved_titles(second) == ["Amazing Grace"] and not second.is_checked(box)
  second.click(box)
  expect first.is_checked(box)
}

const earlier_song = `{"title":"Old","text":"F#4 F4","key":{"fifths":0,"mode":"major"},`
  + `"meter":"four_four","clef":"treble","pickup":0,"tempo":100}`

test "a tune or a link from before the box is ticked, and differs from one that's unticked" {
  set_time_limit(120s)
  link = "/#{codec.base64_url(earlier_song)}"
  pupil = open_tab(link, browser: "pupil")
  expect pupil.is_checked(box) and sharps_and_naturals(pupil) == (1, 1)

  tab = open_tab("/")
  tab.store(:unsent, "songbook", `{"entries":[{"id":"1","song":` + earlier_song + "}]}")
  tab.reload()
  expect tab.is_checked(box) and sharps_and_naturals(tab) == (1, 1)
  tab.visit(link)
  expect saved_titles(tab) == ["Old"]

  unticked = Song { title: "Old", text: "F#4 F4", has_courtesy_signs: false }
  tab.visit(link_to(unticked))
  expect saved_titles(tab) == ["Old", "Old"] and not tab.is_checked(box)
}

test "on a small phone, the box is in view, and a tap on it keeps the note that was tapped" {
  tab = open_window(320, 640, true, address: link_to(Song { text: "F#4 F4" }))
  expect tab.is_visible(box) and not tab.overflows_horizontally(css(".settings, label.courtesy"))
  tab.tap(editor)
  tab.tap(note(0))
  tab.tap(css("label.courtesy"))
  expect sharps_and_naturals(tab) == (1, 0) and lit_text(tab) == ["F#4"]
}
