// Draws ties and slurs.
import ./ink { Mark }
import ./columns { Column }

const thickness = 20
const end_inset = 30
const tie_clearance = 72
const slur_clearance = 60

// A curve that goes on to another line ends this far from its note.
const loose_end = 190

data Point { x: Int, y: Int }

// A curve runs from its mark's `x` to `right`.
pub data Curve { mark: Mark, right: Int }

// `line_end` is where a tie stops if its note goes on in the next line.
pub fn ties(columns: [Column], index: Int, line_end: Int) -> List<Curve> {
  column = columns[index]
  var drawn = List<Curve>()
  if index == 0 and column.piece.is_continuation() and not column.is_rest() {
    drawn.push(tie(column, column.x - loose_end, column.x - end_inset, side_for([column])))
  }

  if column.is_tied {
    side = side_for(columns[index..min(index + 2, columns.size)])

    // A tie that has to start on the stem's side starts beyond the stem.
    left = if side < 0 and column.is_stem_up() { column.right() } else { column.x }
    right = columns.get(index + 1)?.x else line_end
    drawn.push(tie(column, left + end_inset, right - end_inset, side))
  }

  drawn
}

// A curve goes under the heads, which is 1, if all their stems go up. Otherwise it goes over them.
fn side_for(notes: [Column]) -> Int {
  if notes.all(note => note.is_stem_up()) { 1 } else { -1 }
}

fn tie(column: Column, left: Int, right: Int, side: Int) -> Curve {
  y = column.y() + side * tie_clearance
  bend = min(25 + (right - left) / 14, 60)
  curve("tie", Point { x: left, y }, Point { x: right, y }, side * bend)
}

pub fn slurs(columns: [Column], line_end: Int) -> List<Curve> {
  var drawn = List<Curve>(), first = 0
  for i, column in columns {
    if column.is_slurred and i + 1 < columns.size { continue }
    if first < i or column.is_slurred or column.is_slurred_back {
      left = columns[first].x - if columns[first].is_slurred_back { loose_end } else { 0 }
      drawn.push(
        slur(
          columns[first..=i],
          left,
          if column.is_slurred { line_end - end_inset } else { column.x },
        )
      )
    }

    first = i + 1
  }

  drawn
}

fn slur(notes: [Column], left: Int, right: Int) -> Curve {
  side = side_for(notes)
  from = Point { x: left, y: slur_height(notes[0], side) }
  to = Point { x: right, y: slur_height(notes[notes.size - 1], side) }

  // It bends further if a note sticks out past the straight line between its ends.
  overshoots = notes.map(note => {
    straight = from.y + (to.y - from.y) * (note.x - left) / (right - left)
    side * (slur_height(note, side) - straight)
  })

  bend = min(30 + (right - left) / 20, 80) + max(overshoots.max() else 0, 0)
  curve("slur", from, to, side * bend)
}

fn slur_height(note: Column, side: Int) -> Int {
  if side > 0 {
    note.y() + note.symbol.bottom + slur_clearance
  } else {
    note.top() - slur_clearance
  }
}

// A crescent whose middle lies `sag` below the straight line between its ends.
fn curve(name: Str, from: Point, to: Point, sag: Int) -> Curve {
  (run, drop) = (to.x - from.x, to.y - from.y)

  // A Bézier curve gets three quarters of the way to its control points.
  inner = sag * 4 / 3
  outer = (sag + if sag < 0 { -thickness } else { thickness }) * 4 / 3
  (near, far) = (Point { x: run / 5, y: drop / 5 }, Point { x: run * 4 / 5, y: drop * 4 / 5 })
  outline = "M0 0C{near.x} {near.y + outer} {far.x} {far.y + outer} {run} {drop}"
    + "C{far.x} {far.y + inner} {near.x} {near.y + inner} 0 0z"
  top = min(from.y, to.y) + min(sag - thickness, 0)
  bottom = max(from.y, to.y) + max(sag + thickness, 0)
  Curve { mark: Mark { name, x: from.x, y: from.y, outline, top, bottom }, right: to.x }
}
