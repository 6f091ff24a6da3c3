// Draws the staff itself: its five lines, its bar lines and repeat signs, and its signatures.
import ../music/clef { Clef }
import ../music/key { Key }
import ../music/pitch { Pitch }
import ../song { Song }
import ./glyphs
import ./ink { Ink, Label, Mark, staff_bottom, staff_space, staff_top }

const clef_left = 70
const clef_end = 380
const signature_gap = 45
const sign_gap = 12
const digit_width = 150

pub const repeat_sign_width = 170

pub fn lines(width: Int) -> List<Mark> {
  List.filled_by(5, i => ink.horizontal("staff_line", 0, width, staff_top + i * staff_space, 10))
}

pub type DividerKind = bar_line | final_bar_line | repeat_sign(closes: Bool, opens: Bool)

// What stands across the staff. A bar line's right edge is at `x`.
pub data Divider { kind: DividerKind, x: Int }

pub fn draw_divider(divider: Divider) -> List<Mark> {
  x = divider.x
  match divider.kind {
    :bar_line => [ink.vertical("bar_line", x - 7, staff_top, staff_bottom, 14)]
    :final_bar_line => [
      ink.vertical("bar_line", x - 90, staff_top, staff_bottom, 14),
      ink.vertical("final_line", x - 24, staff_top, staff_bottom, 48),
    ]
    :repeat_sign(closes, opens) => repeat_sign(x, closes, opens)
  }
}

// This takes the place of a bar line at `x`. One that only opens a repeat stands a little further
// on, where it's clear of a signature.
fn repeat_sign(x: Int, closes: Bool, opens: Bool) -> List<Mark> {
  middle = x + if closes and opens { 0 } else if closes { -24 } else { 64 }
  var marks: List<Mark> = [ink.vertical("repeat_thick", middle, staff_top, staff_bottom, 48)]
  if closes { marks.append(repeat_side(middle, -1)) }
  if opens { marks.append(repeat_side(middle, 1)) }
  marks
}

fn repeat_side(middle: Int, side: Int) -> List<Mark> {
  dots = [1, -1].map(place => ink.glyph(:dot, middle + side * 126, ink.y_of(place)))
  [ink.vertical("repeat_thin", middle + side * 66, staff_top, staff_bottom, 14)]
    + dots.map(dot => Mark { ..dot, name: "repeat_dot" })
}

// The clef and the signatures, and how much of the line they take.
pub data Opening { ink: Ink, width: Int }

// Only the first line shows the meter. The others show the number of their first bar.
pub fn opening(song: Song, first_bar: Int) -> Opening {
  var drawn = Ink { marks: [clef_mark(song.clef)] }, x = clef_end
  sign = glyphs.of_sign(song.key.sign())
  for i, place in signature_places(song.key, song.clef) {
    x += if i == 0 { signature_gap } else { sign_gap }
    drawn.marks.push(ink.glyph(sign, x, ink.y_of(place)))
    x += sign.width
  }

  if first_bar > 0 {
    number = song.bar_number(first_bar) else panic("only a tune's first bar can be a pickup")
    text = "{number}"
    drawn.labels.push(Label { lettering: :bar_number, text, x: 32 * text.size, y: -340 })
    return Opening { ink: drawn, width: x + signature_gap }
  }

  width = "{song.meter.count}".size * digit_width
  middle = x + 2 * signature_gap + width / 2
  drawn.labels.push(Label { lettering: :meter, text: "{song.meter.count}", x: middle, y: -3 })
  drawn.labels.push(Label { lettering: :meter, text: "{song.meter.unit}", x: middle, y: 197 })
  Opening { ink: drawn, width: middle + width / 2 }
}

fn clef_mark(clef: Clef) -> Mark {
  match clef {
    :treble => ink.glyph(:treble_clef, clef_left, staff_space)
    :alto => ink.glyph(:alto_clef, clef_left, 0)
    :bass => ink.glyph(:bass_clef, clef_left, -staff_space)
  }
}

// A signature keeps to the seven lines and spaces from this one down.
table highest_place(clef: Clef, has_sharps: Bool) -> Int {
  :treble | true  => 5
  :treble | false => 3
  :alto   | true  => 4
  :alto   | false => 2
  :bass   | true  => 3
  :bass   | false => 1
}

fn signature_places(key: Key, clef: Clef) -> List<Int> {
  highest = highest_place(clef, key.fifths > 0)
  key.signature().map(letter => highest - (highest - clef.place_of(Pitch { letter })).floor_mod(7))
}

test "signatures have their customary shapes" {
  expect signature_places(Key { fifths: 7 }, :treble) == [4, 1, 5, 2, -1, 3, 0]
  expect signature_places(Key { fifths: -7 }, :treble) == [0, 3, -1, 2, -2, 1, -3]
  expect signature_places(Key { fifths: 7 }, :alto) == [3, 0, 4, 1, -2, 2, -1]
  expect signature_places(Key { fifths: -7 }, :alto) == [-1, 2, -2, 1, -3, 0, -4]
  expect signature_places(Key { fifths: 7 }, :bass) == [2, -1, 3, 0, -3, 1, -2]
  expect signature_places(Key { fifths: -7 }, :bass) == [-2, 1, -3, 0, -4, -1, -5]
}
