// Finds the notes and rests on one line of engraved music. It sees only ink and numerals: neither
// the marks' names, nor which piece each was drawn for.
import ./figures { Bounds }
import ./ink_helpers { all_ink }
import ./ink { Ink, Label }
import ./symbols { Seen, see }
import ./systems { System }

// A sign, a dot or the end of a tie belongs to a head that's this near.
const near = 60.0

// A head or a rest, and all that's attached to it. `step` counts lines and spaces up from middle C,
// and a rest has none.
pub data Written {
  x: F64,
  step: Int?,
  sign: Int?,
  ticks: Int,
  is_tied_back: Bool,
  is_tied_on: Bool,
  begins_slur: Bool,
  ends_slur: Bool,
  is_beamed_on: Bool,
  syllables: List<Text>,
}

// `seen` runs from left to right, and `lines` from top to bottom. The lines and hooks of endings'
// brackets are in `brackets`, and not in `seen`.
pub data Staff {
  seen: List<Seen>,
  brackets: List<Seen>,
  labels: List<Label>,
  lines: List<Seen>,
  stems: List<Bounds>,
}

pub fn Staff.new(system: System) -> Staff {
  Ink { marks, labels } = all_ink(system)
  all = marks.map(see).sorted_by(mark => mark.x())
  if all.any(mark => mark.name() == "blot") { panic("a mark looks like nothing in music") }

  // An ending's line is above every symbol and every triplet's 3.
  tops = all.filter(mark => mark.look is :symbol(_)).map(mark => mark.bounds.top)
    + labels.filter(label => label.lettering is :triplet).map(label => F64(label.y) - near)
  ceiling = min(tops.min() else 0.0, -300.0)
  endings = all.filter(mark => mark.look is :level and mark.y < ceiling)
  brackets = endings + all.filter(hook => endings.any(line => hangs_from(hook, line)))
  seen = all.filter(mark => not brackets.has(mark))
  heads = seen.filter(is_head)
  Staff {
    seen,
    brackets,
    labels,
    lines: seen
      .filter(mark => mark.look is :level and mark.bounds.left == 0.0)
      .sorted_by(line => line.y),
    stems: seen
      .filter(mark => mark.look is :upright and heads.any(head => head.bounds.touches(mark.bounds)))
      .map(stem => stem.bounds),
  }
}

fn is_head(mark: Seen) -> Bool { mark.name().ends_with("_head") }

pub fn Staff.bar_lines(self) -> List<Bounds> {
  @seen
    .filter(mark => mark.look is :upright)
    .map(mark => mark.bounds)
    .filter(line => line.top == @lines[0].y and line.bottom == @lines[4].y and not @stems.has(line))
}

// Whether a bar line has a repeat's two dots on this side, which is -1 or 1, and its thick line on
// the other.
pub fn Staff.has_repeat_dots(self, line: Bounds, side: F64) -> Bool {
  (dotted, other) = (line.moved(side * near, 0.0), line.moved(-side * near, 0.0))
  dots = @seen.filter(mark => mark.bounds.touches(dotted) and mark.name() == "dot")
  dots.map(dot => @place_at(dot.y)).sorted() == [-1, 1]
    and @seen.any(mark => mark.look is :block and mark.bounds.touches(other))
}

pub fn Staff.bars(self) -> List<List<Written>> {
  symbols = @heads_and_rests()
  var bars = List<List<Written>>(), left = 0.0
  for line in @bar_lines() {
    inside = symbols.filter(symbol => left < symbol.bounds.left and symbol.bounds.right < line.left)
    bars.push(inside.map(symbol => @read_symbol(symbol)))
    left = line.right
  }

  bars
}

fn Staff.heads_and_rests(self) -> List<Seen> {
  @seen.filter(mark => {
    is_head(mark)
      or mark.name().ends_with("_rest")
      or (mark.look is :block and mark.bounds.height() < 100.0 and not @is_beam(mark))
  })
}

fn Staff.is_beam(self, mark: Seen) -> Bool {
  mark.look is :block and @stems.any(stem => stem.touches(mark.bounds))
}

fn Staff.read_symbol(self, symbol: Seen) -> Written {
  // A slur ends over the middle of a head, and a tie ends beside it.
  arches = @seen.filter(mark => mark.look is :arch)
  ties = arches.filter(mark => (mark.y - symbol.y).abs() < 2.0 * near)
  Written {
    x: symbol.x(),
    step: if is_head(symbol) { @step_of(symbol) } else { none },
    sign: @seen.filter(mark => stands_before(mark, symbol)).filter_map(alteration_of).first(),
    ticks: @ticks_of(symbol),
    is_tied_back: ties.any(tie => symbol.bounds.left - near < tie.bounds.right < symbol.x() - 10.0),
    is_tied_on: ties.any(tie => symbol.x() + 10.0 < tie.bounds.left < symbol.bounds.right + near),
    begins_slur: arches.any(arch => (arch.bounds.left - symbol.x()).abs() < 1.0),
    ends_slur: arches.any(arch => (arch.bounds.right - symbol.x()).abs() < 1.0),
    is_beamed_on: @is_beamed_on(symbol),
    syllables: @labels
      .filter(label => label.lettering is :lyric and (F64(label.x) - symbol.x()).abs() < 1.0)
      .sorted_by(label => label.y)
      .map(label => label.text),
  }
}

fn Staff.is_beamed_on(self, symbol: Seen) -> Bool {
  stem = @stem_of(symbol) else return false
  next = @stems.first_where(other => other.left > stem.right) else return false
  @seen.any(mark => mark.look is :block and mark.bounds.touches(stem) and mark.bounds.touches(next))
}

// Pitches

fn alteration_of(mark: Seen) -> Int? {
  try ["double_flat", "flat", "natural", "sharp", "double_sharp"].find(mark.name()) - 2
}

fn stands_before(sign: Seen, head: Seen) -> Bool {
  0.0 < head.bounds.left - sign.bounds.right < near and (sign.y - head.y).abs() < 20.0
}

// Each sign of the key signature, as its letter's steps above C and its alteration.
pub fn Staff.signature(self) -> List<(Int, Int)> {
  first = @heads_and_rests().first()
  @seen
    .filter(mark => first.map(symbol => mark.bounds.right < symbol.bounds.left - near) else true)
    .filter_map(
      mark => alteration_of(mark).map(alteration => (@step_at(mark.y).floor_mod(7), alteration))
    )
}

// Each clef is drawn on the line of the note that it names.
table step_named_by(name: Str) -> Int? {
  "treble_clef" => 4
  "alto_clef"   => 0
  "bass_clef"   => -4
  else          => none
}

fn Staff.step_at(self, y: F64) -> Int {
  clef = @seen[0]
  named = step_named_by(clef.name()) else panic("a line doesn't begin with a clef")
  named + @place_at(y) - @place_at(clef.y)
}

// Counts lines and spaces up from the middle line.
fn Staff.place_at(self, y: F64) -> Int {
  exact = (@lines[2].y - y) * 8.0 / (@lines[4].y - @lines[0].y)
  if (exact - exact.round()).abs() > 0.25 { panic("a mark is on neither a line nor a space") }
  exact.round().to_int() else panic("a staff has no height")
}

// Off the staff, a musician counts ledger lines. They stick out past the head, which tells them
// from a syllable's extension line.
fn Staff.step_of(self, head: Seen) -> Int {
  ledgers = @seen.filter(
    mark => mark.look is :level
      and (mark.x() - head.x()).abs() < 1.0
      and 10.0 < head.bounds.left - mark.bounds.left < near
      and not @seen.any(hook => hangs_from(hook, mark))
  )
  place = @place_at(head.y)
  needed = List.filled_by(max(place.abs() / 2 - 2, 0), i => (6 + 2 * i) * place / place.abs())
  if ledgers.map(line => @place_at(line.y)).sorted() != needed.sorted() {
    panic("a head has the wrong ledger lines")
  }

  @step_at(head.y)
}

// Lengths

fn Staff.ticks_of(self, symbol: Seen) -> Int {
  right = @right_edge_of(symbol)
  has_dot = @seen.any(
    mark => symbol.bounds.right < mark.bounds.left < right + near and mark.name() == "dot"
  )
  above = 96 * (if has_dot { 3 } else { 2 }) * (if @is_triplet(symbol) { 2 } else { 3 })
  below = 6 << @halvings_of(symbol)
  if above % below != 0 { panic("a symbol has a length that can't be typed") }
  above / below
}

// The flag of a stem that goes up sticks out beyond its head.
fn Staff.right_edge_of(self, symbol: Seen) -> F64 {
  stem = @stem_of(symbol) else return symbol.bounds.right
  flag = @seen.first_where(mark => mark.bounds.touches(stem) and mark.name() == "flag_up")
  (flag else symbol).bounds.right
}

fn Staff.stem_of(self, symbol: Seen) -> Bounds? {
  @stems.first_where(stem => stem.touches(symbol.bounds))
}

// How many times a whole note has to be halved to give this symbol.
fn Staff.halvings_of(self, symbol: Seen) -> Int {
  if symbol.look is :block and symbol.bounds.top == @lines[1].y { return 0 }
  if symbol.look is :block and symbol.bounds.bottom == @lines[2].y { return 1 }
  match (symbol.name(), @stem_of(symbol)) {
    ("whole_head", none) => 0
    ("half_head", some(_)) => 1
    ("black_head", some(stem)) => {
      flag = if stem.center().y < symbol.y { "flag_up" } else { "flag_down" }
      2 + @seen.count(
        mark => mark.bounds.touches(stem) and (mark.look is :block or mark.name() == flag)
      )
    }
    ("quarter_rest", none) => 2
    ("eighth_rest", none) => 3
    ("sixteenth_rest", none) => 4
    ("thirty_second_rest", none) => 5
    ("sixty_fourth_rest", none) => 6
    else => panic("a symbol is neither a note nor a rest")
  }
}

// A 3 applies to all that's between the hooks of its bracket, or else to the beam that it's over.
fn Staff.is_triplet(self, symbol: Seen) -> Bool {
  threes = @labels.filter(label => label.lettering is :triplet and label.text == "3")
  if threes.is_empty() { return false }
  hooks = @seen
    .filter(mark => mark.look is :upright and @seen.any(line => hangs_from(mark, line)))
    .map(hook => hook.x())
  for three in threes {
    (x, y) = (F64(three.x), F64(three.y))
    before = hooks.count(hook => hook < x)
    if before % 2 == 1 {
      if hooks[before - 1] < symbol.bounds.left and symbol.bounds.right < hooks[before] {
        return true
      }
    } else if @stem_of(symbol) is some(stem) {
      below = Bounds { left: x, top: y, right: x, bottom: symbol.y }
      if @seen.any(
        mark => mark.look is :block and mark.bounds.touches(below) and mark.bounds.touches(stem)
      ) {
        return true
      }
    }
  }

  false
}

// Whether these two make the corner of a bracket.
fn hangs_from(hook: Seen, line: Seen) -> Bool {
  hook.look is :upright
    and line.look is :level
    and hook.bounds.top == line.y
    and (hook.x() == line.bounds.left or hook.x() == line.bounds.right)
}
