// Deals the bars out to lines, and gives each note its place along its line.
import ../music/meter { Meter }
import ../score { Score }
import ./ink { Mark }
import ./justify
import ./columns { Column }
import ./measures { Measure }
import ./staff { Opening }
import ./stems

// A last line that fills this much of the width counts as full, and is stretched like the others.
const full_percent = 75

// `end` is where its bar line stands.
pub data PlacedBar { columns: List<Column>, beams: List<Mark>, end: Int, closes_repeat: Bool }

pub data Line { opening: Opening, bars: List<PlacedBar>, end: Int, is_last: Bool }

pub fn lay_out(score: Score, width: Int) -> List<Line> {
  if score.bars.is_empty() {
    return [Line { opening: staff.opening(score.song, 0), bars: [], end: width, is_last: true }]
  }

  all = List.filled_by(score.bars.size, i => Measure(score, i))
  widths = all.map(measure => justify.natural_width(measure.gaps()))

  // Every line after the first has an opening of the same width.
  later_room = width - staff.opening(score.song, 1).width
  var lines = List<Line>(), first = 0
  while first < all.size {
    opening = staff.opening(score.song, first)
    next = first + justify.bars_on_line(widths[first..], width - opening.width, later_room)
    lines.push(place(opening, all[first..next], score.song.meter, width, next == all.size))
    first = next
  }

  lines
}

fn place(opening: Opening, chosen: [Measure], meter: Meter, width: Int, is_last: Bool) -> Line {
  gaps = chosen.flat_map(measure => measure.gaps())
  natural = opening.width + justify.natural_width(gaps)
  is_full = not is_last or natural * 100 >= width * full_percent
  end = if is_full { max(width, natural) } else { natural }
  widths = justify.stretch_to(gaps, end - opening.width)

  var bars = List<PlacedBar>(), columns = List<Column>(), x = opening.width

  // This is set while the last thing placed is a bar line, a repeat sign or the line's opening.
  var edge: Int? = x
  for i, spaced in chosen.flat_map(measure => measure.items) {
    x += widths[i]
    match spaced.item {
      :column(column) => {
        post_x = edge.take() else (x - measures.reach_left(column))
        columns.push(Column { ..column, x, post_x })
      }
      :repeat_sign => edge = x
      :bar_end => {
        beams = stems.add_stems(edit columns, meter)
        closes_repeat = chosen[bars.size].closes_repeat
        bars.push(PlacedBar { columns: replace(edit columns, []), beams, end: x, closes_repeat })
        edge = x
      }
    }
  }

  Line { opening, bars, end, is_last }
}
