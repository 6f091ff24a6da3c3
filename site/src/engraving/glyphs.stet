// The page's own musical symbols. A staff space is 100 units, and y grows downward.
import ../music/pitch { Accidental }
import ../music/value { Shape }
import ./pen { box, dot, hole, oval, slanted, stroke }

// A clef's origin is at its left edge, on the line that it names.
const treble_clef = stroke("""
  122,60,6 94,30,17 94,-20,30 140,-66,45 200,-62,46 243,-15,33 238,50,20 190,92,13 125,96,13
  55,60,19 17,-20,29 38,-105,42 100,-175,48 160,-235,42 194,-305,24 194,-362,17 172,-414,34
  """)
  + stroke("""
    178,-424,20 150,-398,36 124,-350,22 116,-290,15 128,-215,14 160,-45,14 190,115,14 197,190,14
    174,240,14 128,254,14 84,236,16
    """)
  + dot(104, 198, 44)

const bass_clef = stroke("""
  16,0,18 26,-55,15 70,-91,14 125,-92,20 172,-52,46 182,15,54 152,105,42 85,182,22 0,238,7
  """)
  + dot(50, 2, 42)
  + dot(254, -50, 21)
  + dot(254, 50, 21)

const alto_clef = box(0, -200, 48, 400)
  + box(70, -200, 16, 400)
  + stroke("84,0,14 112,-28,24 130,-76,10")
  + stroke("84,0,14 112,28,24 130,76,10")
  + stroke(
    "130,-76,10 148,-42,15 186,-30,14 226,-58,40 237,-115,52 220,-172,36 176,-195,13 132,-178,13"
  )
  + stroke("130,76,10 148,42,15 186,30,14 226,58,40 237,115,52 220,172,36 176,195,13 132,178,13")
  + dot(146, -156, 30)
  + dot(146, 156, 30)

// A sign's origin is at its left edge, level with its note.
const sharp = box(22, -128, 12, 268)
  + box(66, -140, 12, 268)
  + slanted(0, -52, 100, 36, -30)
  + slanted(0, 46, 100, 36, -30)

const natural = box(0, -135, 12, 208)
  + box(56, -73, 12, 208)
  + slanted(0, -54, 68, 33, -19)
  + slanted(0, 40, 68, 33, -19)

const flat = box(0, -175, 13, 242) + stroke("8,-26,10 38,-48,19 66,-34,32 58,12,24 5,66,8")

const double_flat =
  flat + box(84, -175, 13, 242) + stroke("92,-26,10 122,-48,19 150,-34,32 142,12,24 89,66,8")

const double_sharp = "M0 -50h32l3 26 15 14 15 -14 3 -26h32v32l-26 3 -14 15 14 15 26 3v32h-32l-3 -26"
  + " -15 -14 -15 14 -3 26h-32v-32l26 -3 14 -15 -14 -15 -26 -3z"

// A flag's origin is the tip of its stem.
const flag_up = "M0 0h8c6 62 40 88 68 130c36 54 34 122 6 186l-11 -4c20 -62 14 -110 -16 -150c-16 -22 -34 -38 -55 -48z"
const flag_down = "M0 0h8c6 -58 44 -80 76 -118c40 -48 40 -106 18 -160l-11 4c14 52 6 92 -28 124c-18 18 -40 32 -63 40z"

// A rest's origin is on the middle line.
const quarter_rest = stroke("-24,-150,8 38,-72,12")
  + "M8 -106L42 -70C8 -34 4 -8 40 42L-40 -26C-6 -54 12 -76 8 -106z"
  + stroke("-34,-26,10 46,66,10")
  + stroke("48,68,8 2,52,32 -30,70,36 -24,110,20 6,148,5")

// A short rest has one hook for each flag that a note of its length would have.
fn hooked_rest(hooks: Int) -> Text {
  top = if hooks > 2 { -150 } else { -50 }
  right = 36 + 13 * hooks
  var outline = stroke("{right},{top - 22},12 {-4 - 13 * hooks},{top + 50 + 100 * hooks},15")
  for i in 0..hooks {
    (x, y) = (right - 30 * i, top + 100 * i)
    outline += dot(x - 74, y, 28)
      + stroke("{x - 84},{y + 16},16 {x - 42},{y + 20},16 {x},{y - 22},9")
  }

  outline
}

pub table Glyph      | width: Int | top: Int | bottom: Int | outline: Text {
  treble_clef        | 260        | -435     | 265         | treble_clef
  alto_clef          | 265        | -205     | 205         | alto_clef
  bass_clef          | 275        | -105     | 240         | bass_clef
  double_flat        | 166        | -175     | 70          | double_flat
  flat               | 82         | -175     | 70          | flat
  natural            | 68         | -135     | 135         | natural
  sharp              | 100        | -140     | 140         | sharp
  double_sharp       | 100        | -50      | 50          | double_sharp
  whole_head         | 168        | -52      | 52          | oval(84, 52, 0) + hole(46, 32, 58)
  half_head          | 124        | -52      | 52          | oval(66, 47, -28) + hole(56, 21, -32)
  black_head         | 124        | -52      | 52          | oval(66, 47, -28)
  dot                | 40         | -20      | 20          | dot(0, 0, 20)
  flag_up            | 105        | 0        | 316         | flag_up
  flag_down          | 116        | -278     | 0           | flag_down
  whole_rest         | 124        | -100     | -48         | box(-62, -100, 124, 52)
  half_rest          | 124        | -52      | 0           | box(-62, -52, 124, 52)
  quarter_rest       | 100        | -150     | 150         | quarter_rest
  eighth_rest        | 110        | -80      | 100         | hooked_rest(1)
  sixteenth_rest     | 140        | -80      | 200         | hooked_rest(2)
  thirty_second_rest | 170        | -180     | 200         | hooked_rest(3)
  sixty_fourth_rest  | 200        | -180     | 300         | hooked_rest(4)
}

pub table of_sign(sign: Accidental) -> Glyph {
  :double_flat  => :double_flat
  :flat         => :flat
  :natural      => :natural
  :sharp        => :sharp
  :double_sharp => :double_sharp
}

pub table of_shape(shape: Shape, is_rest: Bool) -> Glyph {
  :whole         | false => :whole_head
  :half          | false => :half_head
  _              | false => :black_head
  :whole         | true  => :whole_rest
  :half          | true  => :half_rest
  :quarter       | true  => :quarter_rest
  :eighth        | true  => :eighth_rest
  :sixteenth     | true  => :sixteenth_rest
  :thirty_second | true  => :thirty_second_rest
  :sixty_fourth  | true  => :sixty_fourth_rest
}

expect Glyph.all.all(glyph => glyph.outline.ends_with("z") and not glyph.outline.contains("NaN"))
