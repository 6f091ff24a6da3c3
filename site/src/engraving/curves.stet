// Draws ties.
import ./ink { Mark }
import ./columns { Column }

const thickness = 20

// A curve that goes on to another line ends this far from its note.
const loose_end = 190

data Point { x: Int, y: Int }

// `line_end` is where a tie stops if its note goes on in the next line.
pub fn ties(columns: [Column], index: Int, line_end: Int) -> List<Mark> {
  column = columns[index]
  var marks = List<Mark>()
  if index == 0 and column.piece.is_continuation() and not column.is_rest() {
    marks.push(tie(column, column.x - loose_end, column.x - 30))
  }

  if column.is_tied {
    marks.push(tie(column, column.x + 30, (columns.get(index + 1)?.x else line_end) - 30))
  }

  marks
}

// A tie curves away from the stem.
fn tie(column: Column, left: Int, right: Int) -> Mark {
  side = if column.is_stem_up() { 1 } else { -1 }
  y = column.y() + side * 72
  curve(
    "tie",
    Point { x: left, y },
    Point { x: right, y },
    side * min(25 + (right - left) / 14, 60),
  )
}

// A crescent whose middle lies `sag` below the straight line between its ends.
fn curve(name: Str, from: Point, to: Point, sag: Int) -> Mark {
  (run, drop) = (to.x - from.x, to.y - from.y)

  // A Bézier curve gets three quarters of the way to its control points.
  inner = sag * 4 / 3
  outer = (sag + if sag < 0 { -thickness } else { thickness }) * 4 / 3
  (near, far) = (Point { x: run / 5, y: drop / 5 }, Point { x: run * 4 / 5, y: drop * 4 / 5 })
  outline = "M0 0C{near.x} {near.y + outer} {far.x} {far.y + outer} {run} {drop}"
    + "C{far.x} {far.y + inner} {near.x} {near.y + inner} 0 0z"
  top = min(from.y, to.y) + min(sag - thickness, 0)
  bottom = max(from.y, to.y) + max(sag + thickness, 0)
  Mark { name, x: from.x, y: from.y, outline, top, bottom }
}
