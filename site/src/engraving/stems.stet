// Gives notes their stems, and the short ones their flags or beams.
import ../music/meter { Meter }
import ./ink { Mark }
import ./columns { Column, Stem, beams_of }
import ./pen

const stem_length = 350
const beamed_stem_length = 320
const stem_thickness = 12
const beam_thickness = 50
const beam_spacing = 76
const stub_length = 110
const steepest_drop = 100

// A head is tilted, so its stem joins it a little off its middle.
const stem_inset = 16

// Sets the stems of one bar's columns, and returns the beams that join them.
pub fn add_stems(edit columns: List<Column>, meter: Meter) -> List<Mark> {
  for edit column in columns { column.stem = lone_stem(column) }

  var beams = List<Mark>()
  for group in beams_of(columns, meter) {
    beam = Beam(columns[group.first..=group.last])
    for i in group.first..=group.last { columns[i].stem = beam.stem_of(columns[i]) }
    beams.append(beam.draw(columns[group.first..=group.last]))
  }

  beams
}

pub fn draw(column: Column) -> List<Mark> {
  stem = column.stem else return []
  outward = direction(stem.is_up)
  root = column.y() + outward * stem_inset
  var marks: List<Mark> = [
    ink.vertical("stem", stem.x, min(root, stem.tip), max(root, stem.tip), stem_thickness),
  ]
  for i in 0..stem.flags {
    y = stem.tip - outward * i * beam_spacing
    marks.push(ink.glyph(if stem.is_up { :flag_up } else { :flag_down }, stem.x, y))
  }

  marks
}

// The sign of y along a stem, from its head to its tip.
fn direction(is_up: Bool) -> Int {
  if is_up { -1 } else { 1 }
}

fn flags_of(column: Column) -> Int { column.piece.value.shape.flags }

// An ordinary stem has room for two flags or beams.
fn extra_length(column: Column) -> Int { max(flags_of(column) - 2, 0) * beam_spacing }

fn stem_x(column: Column, is_up: Bool) -> Int {
  if is_up { column.right() - stem_thickness / 2 } else { column.left() + stem_thickness / 2 }
}

// The stem of a note that's far from the staff goes on to the middle line.
fn tip_of(column: Column, is_up: Bool, length: Int) -> Int {
  reach = length + extra_length(column)
  if is_up { min(column.y() - reach, 0) } else { max(column.y() + reach, 0) }
}

fn lone_stem(column: Column) -> Stem? {
  if column.is_rest() or column.piece.value.shape is :whole { return none }
  is_up = column.place < 0
  Stem {
    is_up,
    x: stem_x(column, is_up),
    tip: tip_of(column, is_up, stem_length),
    flags: flags_of(column),
  }
}

// The outer edge of a beam, which starts at `x` and `y`, and drops by `drop` over its `run`.
data Beam { is_up: Bool, x: Int, y: Int, run: Int, drop: Int }

fn Beam.new(notes: [Column]) -> Beam {
  // The note that's farthest from the middle line decides which way all the stems go.
  places = notes.map(note => note.place).sorted()
  (lowest, highest) = (places[0], places[places.size - 1])
  is_up = lowest + highest < 0

  // A beam follows the tune gently, but lies flat if an inner note is the nearest to it.
  (first, last) = (notes[0], notes[notes.size - 1])
  nearest = if is_up { highest } else { lowest }
  run = last.x - first.x
  limit = if nearest == first.place or nearest == last.place {
    min(steepest_drop, run / 5)
  } else {
    0
  }

  drop = ((last.y() - first.y()) / 2).clamp(-limit, limit)

  // It then moves outward until no stem is too short.
  var beam = Beam { is_up, x: stem_x(first, is_up), y: first.y(), run, drop }
  for note in notes {
    shortfall = tip_of(note, is_up, beamed_stem_length) - beam.stem_of(note).tip
    if shortfall * direction(is_up) > 0 { beam.y += shortfall }
  }

  beam
}

fn Beam.y_at(self, x: Int) -> Int { @y + @drop * (x - @x) / @run }

fn Beam.stem_of(self, note: Column) -> Stem {
  x = stem_x(note, @is_up)
  Stem { is_up: @is_up, x, tip: @y_at(x), flags: 0 }
}

// At each level, a bar joins every run of notes that have that many flags.
fn Beam.draw(self, notes: [Column]) -> List<Mark> {
  var marks = List<Mark>()
  for level in 0..(notes.map(flags_of).max() else 0) {
    var first = 0
    for i, note in notes {
      if flags_of(note) <= level {
        first = i + 1
      } else if i + 1 == notes.size or flags_of(notes[i + 1]) <= level {
        x = stem_x(note, @is_up)
        other_end = if first < i { stem_x(notes[first], @is_up) } else { x + stub_reach(notes, i) }
        marks.push(@bar(min(x, other_end), max(x, other_end), level))
      }
    }
  }

  marks
}

// A note that's alone at its level gets a stub, which points at the note that it makes a pair with.
fn stub_reach(notes: [Column], index: Int) -> Int {
  piece = notes[index].piece
  begins_pair = index + 1 < notes.size and piece.start % (2 * piece.value.ticks) == 0
  if index == 0 or begins_pair { stub_length } else { -stub_length }
}

fn Beam.bar(self, left: Int, right: Int, level: Int) -> Mark {
  inset = level * beam_spacing
  y = @y_at(left) + if @is_up { inset } else { -inset - beam_thickness }
  drop = @y_at(right) - @y_at(left)
  outline = pen.slanted(-stem_thickness / 2, 0, right - left + stem_thickness, beam_thickness, drop)
  Mark {
    name: "beam",
    x: left,
    y,
    outline,
    top: y + min(drop, 0),
    bottom: y + max(drop, 0) + beam_thickness,
  }
}
