// Deals the bars out to lines, and gives each note its place along its line.
import ../music/meter { Meter }
import ../score { Score }
import ./ink { Mark }
import ./justify
import ./columns { Column }
import ./measures { Measure }
import ./staff { Divider, DividerKind, Opening }
import ./stems

// A last line that fills this much of the width counts as full, and is stretched like the others.
const full_percent = 75

// `end` is where its bar line stands.
pub data PlacedBar { columns: List<Column>, beams: List<Mark>, end: Int }

// A repeat sign is kept in the `post` of the column after it, except for a ":|" that ends a line,
// which is that line's `end_kind`. To draw them or to find one, go by `dividers`.
pub data Line { opening: Opening, bars: List<PlacedBar>, end: Int, end_kind: DividerKind }

pub fn lay_out(score: Score, width: Int) -> List<Line> {
  if score.bars.is_empty() {
    opening = staff.opening(score.song, 0)
    return [Line { opening, bars: [], end: width, end_kind: :final_bar_line }]
  }

  all = List.filled_by(score.bars.size, i => Measure(score, i))
  widths = all.map(measure => justify.natural_width(measure.gaps()))

  // Every line after the first has an opening of the same width.
  later_room = width - staff.opening(score.song, 1).width
  var lines = List<Line>(), first = 0
  while first < all.size {
    opening = staff.opening(score.song, first)
    next = first + justify.bars_on_line(widths[first..], width - opening.width, later_room)
    end = end_of_line(opening.width + widths[first..next].sum(), width, next == all.size)
    bars = place(all[first..next], opening.width, end, score.song.meter)
    lines.push(Line { opening, bars, end, end_kind: end_kind_after(score, next - 1) })
    first = next
  }

  lines
}

fn end_of_line(natural: Int, width: Int, is_last: Bool) -> Int {
  is_full = not is_last or natural * 100 >= width * full_percent
  if is_full { max(width, natural) } else { natural }
}

fn end_kind_after(score: Score, bar: Int) -> DividerKind {
  if measures.ends_with_closing_repeat_sign(score, bar) { return :repeat_sign(true, false) }
  if bar + 1 == score.bars.size { :final_bar_line } else { :bar_line }
}

// Spreads a line's bars out from `start` to `end`.
fn place(chosen: [Measure], start: Int, end: Int, meter: Meter) -> List<PlacedBar> {
  widths = justify.stretch_to(chosen.flat_map(measure => measure.gaps()), end - start)
  var bars = List<PlacedBar>(), columns = List<Column>(), x = start

  // This is set while the last thing placed is a bar line, a repeat sign or the line's opening.
  var edge: Int? = start
  for i, spaced in chosen.flat_map(measure => measure.items) {
    x += widths[i]
    match spaced.item {
      :column(column) => {
        post_x = edge.take() else (x - measures.reach_left(column))
        columns.push(Column { ..column, x, post_x })
      }
      :repeat_sign => edge = x
      :bar_end => {
        beams = stems.add_stems(edit columns, meter)
        bars.push(PlacedBar { columns: replace(edit columns, []), beams, end: x })
        edge = x
      }
    }
  }

  // At a line break, ":|" ends the line before.
  bars[0].columns[0].post.closes = false
  bars
}

// All of the line's bar lines and repeat signs, from left to right.
pub fn Line.dividers(self) -> List<Divider> {
  List.filled_by(@bars.size, i => @dividers_of(i)).flatten()
}

// The repeat signs before one bar's columns, and what ends the bar. A repeat sign that begins the
// next bar replaces the bar line between them.
pub fn Line.dividers_of(self, index: Int) -> List<Divider> {
  bar = @bars[index]
  var found = List<Divider>()
  for column in bar.columns {
    if not column.post.has_repeat_sign() { continue }
    kind: DividerKind = :repeat_sign(column.post.closes, column.post.opens)
    found.push(Divider { kind, x: column.post_x })
  }

  if index + 1 == @bars.size {
    found.push(Divider { kind: @end_kind, x: bar.end })
  } else if not @bars[index + 1].columns[0].post.has_repeat_sign() {
    found.push(Divider { kind: :bar_line, x: bar.end })
  }

  found
}
