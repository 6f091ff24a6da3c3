// What engraving produces. A staff space is 100 units, and y counts down from the middle line.
import ./glyphs { Glyph }
import ./pen

pub const staff_space = 100
pub const staff_top = -2 * staff_space
pub const staff_bottom = 2 * staff_space

// The height of a line or a space, given how many of those it's above the middle line.
pub fn y_of(place: Int) -> Int { -place * staff_space / 2 }

// A filled outline whose origin is at `x` and `y`. It reaches from `top` to `bottom`. A hyphen or
// an extension line belongs to a verse.
pub data Mark {
  name: Text,
  x: Int,
  y: Int,
  outline: Text,
  top: Int,
  bottom: Int,
  verse: Int? = none,
}

pub fn glyph(symbol: Glyph, x: Int, y: Int) -> Mark {
  Mark {
    name: symbol.name,
    x,
    y,
    outline: symbol.outline,
    top: y + symbol.top,
    bottom: y + symbol.bottom,
  }
}

pub fn horizontal(name: Str, left: Int, right: Int, y: Int, thickness: Int) -> Mark {
  outline = pen.box(0, -thickness / 2, right - left, thickness)
  Mark { name, x: left, y, outline, top: y, bottom: y }
}

pub fn vertical(name: Str, x: Int, top: Int, bottom: Int, thickness: Int) -> Mark {
  outline = pen.box(-thickness / 2, 0, thickness, bottom - top)
  Mark { name, x, y: top, outline, top, bottom }
}

// Widths of text are worked out for this font, and the fallbacks have the same ones.
pub const font = "'Times New Roman', 'Liberation Serif', Tinos, Times, serif"

pub table Lettering | size: Int | weight: Str | slant: Str {
  meter             | 290       | "bold"      | "normal"
  title             | 340       | "normal"    | "normal"
  lyric             | 175       | "normal"    | "normal"
  triplet           | 160       | "bold"      | "italic"
  ending            | 160       | "bold"      | "normal"
  bar_number        | 125       | "normal"    | "italic"
}

// Text that's centered on `x`, with its baseline at `y`.
pub data Label { lettering: Lettering, text: Text, x: Int, y: Int, verse: Int? = none }

pub data Ink { marks: List<Mark> = [], labels: List<Label> = [] }

pub fn Ink.add(edit self, other: Ink) {
  @marks.extend(other.marks)
  @labels.extend(other.labels)
}

pub fn Ink.top(self) -> Int {
  edges =
    @marks.map(mark => mark.top) + @labels.map(label => label.y - label.lettering.size * 3 / 4)
  edges.min() else 0
}

pub fn Ink.bottom(self) -> Int {
  edges = @marks.map(mark => mark.bottom) + @labels.map(label => label.y + label.lettering.size / 4)
  edges.max() else 0
}
