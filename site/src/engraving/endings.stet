// Draws the numbered brackets over first and second endings.
import ../music/repeats { Repeat }
import ./columns { Column }
import ./ink { Ink, Label }
import ./lines { Line }

const clearance = 50
const hook = 190
const thickness = 12

// A bracket stops this far short of a repeat sign or a bar line, so that two never touch.
const inset = 45

// `ceiling` is the top of the line's other ink.
pub fn draw(line: Line, columns: [Column], repeats: [Repeat], ceiling: Int) -> Ink {
  y = min(ceiling, ink.staff_top - ink.staff_space) - clearance - hook
  var drawn = Ink {}
  for repeat in repeats {
    start = repeat.first_ending else continue
    drawn.add(first_ending(line, columns, start, repeat.end, y))
  }

  for column in columns {
    if column.post.ending != 2 { continue }
    next = line.dividers().first_where(divider => divider.x > column.x)
      else panic("a line ends with a divider")
    drawn.add(bracket(column, next.x - inset, y))
  }

  drawn
}

// This line's part of the bracket over the notes from `start` to just before `end`.
fn first_ending(line: Line, columns: [Column], start: Int, end: Int, y: Int) -> Ink {
  first = columns.first_where(column => start <= column.piece.note < end) else return Ink {}
  close = line.dividers()
      .first_where(divider => divider.x > first.x and divider.kind is :repeat_sign(true, _))
    else return bracket(first, line.end, y)

  right = close.x - inset
  var drawn = bracket(first, right, y)
  drawn.marks.push(ink.vertical("ending_hook", right, y, y + hook, thickness))
  drawn
}

// One that runs on from an earlier line has neither a hook nor a number at its left.
fn bracket(first: Column, right: Int, y: Int) -> Ink {
  left = first.post_x
  var drawn = Ink { marks: [ink.horizontal("ending", left, right, y, thickness)] }
  number = first.post.ending else return drawn
  drawn.marks.push(ink.vertical("ending_hook", left, y, y + hook, thickness))
  drawn.labels.push(Label { lettering: :ending, text: "{number}.", x: left + 110, y: y + 160 })
  drawn
}
