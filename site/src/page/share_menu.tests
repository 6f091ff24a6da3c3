import test_tabs { css, open_tab }
import ../helpers { copy_link, editor, link_to, open_song, saved_titles, too_long }
import ../song { Song }

with test_tabs

test "a link opens its tune in another browser, beside the tunes that are there" {
  set_time_limit(120s)
  teacher = open_tab("/")
  teacher.type(editor, "C# D\nçà & là")
  link = copy_link(teacher)

  pupil = open_tab("/", browser: "pupil")
  pupil.type("Title", "Mine")
  for _ in 0..2 { pupil.visit(link) }
  expect pupil.value(editor) == "C# D\nçà & là" and pupil.value("Key") == "G major"
  expect saved_titles(pupil) == ["Amazing Grace", "Mine"]

  pupil.type(editor, "E")
  pupil.reload()
  expect pupil.value(editor) == "E"
}

test "a damaged link says so" {
  tab = open_tab("/#eyJ0aXRsZSI6")
  expect tab.is_visible("That link’s tune can’t be read. It may have been cut short.")
  expect tab.value("Title") == "Amazing Grace"
}

test "a link to a tune that's too long is refused, and changes nothing" {
  set_time_limit(120s)
  tab = open_tab("/")
  tab.type(editor, "C D")
  saved = tab.stored(:unsent, "songbook")
  text = each("C64 ".repeat(1000), "C".pad_end(20_001))
  tab.visit(link_to(Song { title: "Huge", text, meter: :three_eight }))
  expect tab.value("Title") == "Amazing Grace" and tab.is_visible(too_long)
  expect tab.value(editor) == "C D" and tab.count(css(".note")) == 2
  expect tab.stored(:unsent, "songbook") == saved and tab.address() == "/"
}

test "a link whose pickup isn't in the list opens with none" {
  tab = open_song(Song { text: "C4 D4", pickup: 7 })
  expect tab.value("Pickup") == "0" and tab.count(css(".note")) == 2
}

test "the picture has what the sheet has, with its text escaped" {
  tab = open_tab("/")
  tab.type(editor, "C#/ D/ E4\n<b> & co")
  tab.click("Share")
  tab.click("Download as SVG")
  [file] = tab.downloads() else panic("one file was downloaded")
  svg = file.text()
  expect file.name == "Amazing Grace.svg"
  expect svg.contains(">Amazing Grace</text>") and svg.contains(">&lt;b&gt;</text>")
  expect svg.split_text("<path").list().size - 1 == tab.count(css("[data-mark]"))
}

test "the picture's file is named for the title, without the spaces round it" {
  (title, name) = each(("", "Untitled.svg"), ("   ", "Untitled.svg"), ("  Scale  ", "Scale.svg"))
  tab = open_song(Song { title, text: "C D" })
  tab.click("Share")
  tab.click("Download as SVG")
  expect tab.downloads().map(file => file.name) == [name]
}

test "a printout has only the music, at the paper's width even from a phone" {
  tab = open_tab("/")
  tab.resize(390, 800)
  expect tab.count(css(".sheet svg")) == 5 and tab.is_visible(editor) and tab.is_visible("Play")
  tab.set_printing(true)
  expect tab.count(css(".sheet svg")) == 3 and tab.is_visible(css(".sheet h2"))
  expect not tab.is_visible(editor) and not tab.is_visible("Play")
  tab.set_printing(false)
  expect tab.count(css(".sheet svg")) == 5
}
