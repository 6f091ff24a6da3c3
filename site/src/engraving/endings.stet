// Draws the numbered brackets over first and second endings.
import ../music/repeats { Repeat }
import ./columns { Column }
import ./ink { Ink, Label }
import ./lines { Line }

const clearance = 50
const hook = 190
const thickness = 12

// A bracket stops this far short of a repeat sign or a bar line, so that two never touch.
const inset = 45

// `ceiling` is the top of the line's other ink.
pub fn draw(line: Line, columns: [Column], repeats: [Repeat], ceiling: Int) -> Ink {
  y = min(ceiling, ink.staff_top - ink.staff_space) - clearance - hook
  var drawn = Ink {}
  for repeat in repeats {
    start = repeat.first_ending else continue
    drawn.add(first_ending(line, columns, start, repeat.end, y))
  }

  for bar in line.bars {
    first = bar.columns.find_where(column => column.post.ending == 2) else continue
    end = bar.columns[first + 1..].first_where(column => column.post.has_repeat_sign())?.post_x
      else bar.end
    drawn.add(bracket(bar.columns[first], end - inset, y))
  }

  drawn
}

// This line's part of the bracket over the notes from `start` to just before `end`.
fn first_ending(line: Line, columns: [Column], start: Int, end: Int, y: Int) -> Ink {
  first = columns.first_where(column => start <= column.piece.note < end) else return Ink {}
  repeat_sign_x = columns.first_where(column => column.piece.note == end)?.post_x
  if repeat_sign_x is none and not line.bars[line.bars.size - 1].closes_repeat {
    return bracket(first, line.end, y)
  }

  right = (repeat_sign_x else line.end) - inset
  var drawn = bracket(first, right, y)
  drawn.marks.push(ink.vertical("ending_hook", right, y, y + hook, thickness))
  drawn
}

// One that runs on from an earlier line has neither a hook nor a number at its left.
fn bracket(first: Column, right: Int, y: Int) -> Ink {
  left = first.post_x
  var drawn = Ink { marks: [ink.horizontal("ending", left, right, y, thickness)] }
  number = first.post.ending else return drawn
  drawn.marks.push(ink.vertical("ending_hook", left, y, y + hook, thickness))
  drawn.labels.push(Label { lettering: :ending, text: "{number}.", x: left + 110, y: y + 160 })
  drawn
}
