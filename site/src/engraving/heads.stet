// Draws a note's head or a rest, with its sign, its dot and its ledger lines.
import ./ink { Mark }
import ./columns { Column }
import ./measures { first_ledger, flag_room, ledger_overhang, sign_margin }

const dot_distance = 58

pub fn draw(column: Column) -> List<Mark> {
  var marks = ledger_lines(column)
  if column.sign is some(sign) {
    marks.push(ink.glyph(sign, column.left() - sign_margin - sign.width, column.y()))
  }

  marks.push(ink.glyph(column.symbol, column.x, column.y()))
  if column.piece.value.form is :dotted { marks.push(dot(column)) }
  marks
}

// The dot of a note that's on a line goes in the space above.
fn dot(column: Column) -> Mark {
  place = if column.place % 2 == 0 { column.place + 1 } else { column.place }
  follows_flag = column.stem is some(stem) and stem.is_up and stem.flags > 0
  x = column.right() + dot_distance + (if follows_flag { flag_room } else { 0 })
  ink.glyph(:dot, x, ink.y_of(place))
}

fn ledger_lines(column: Column) -> List<Mark> {
  (left, right) = (column.left() - ledger_overhang, column.right() + ledger_overhang)
  var lines = List<Mark>()
  for distance in first_ledger..=column.place.abs() by 2 {
    place = if column.place < 0 { -distance } else { distance }
    lines.push(ink.horizontal("ledger_line", left, right, ink.y_of(place), 14))
  }

  lines
}
