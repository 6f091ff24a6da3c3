// Tells what a mark is from its ink alone, so that a mark with the right name and the wrong outline
// is misread, as it would be on paper.
import ./figures { Bounds, Figure }
import ./glyphs { Glyph }
import ./ink { Mark }

// A sketch of each symbol, checked by eye. Its dashes show the height at which it's read, which for
// a flat is the middle of its bowl. If you redraw a symbol, redraw its sketch.
const chart: [u8] = embed "symbols.txt"
const cell_width = 12.5
const cell_height = 25.0

const thickest_line = 25.0

pub type Look =
  // It's the symbol that has this name in the chart.
  | symbol(Text)
  // These two are thin, straight lines.
  | level
  | upright
  // A beam, a whole or half rest, or the final bar line.
  | block
  // A tie or a slur.
  | arch

// `y` is the height at which it's read, to within half a cell.
pub data Seen { look: Look, bounds: Bounds, y: F64 }

pub fn Seen.x(self) -> F64 { @bounds.center().x }

pub fn Seen.name(self) -> Text {
  if @look is :symbol(name) { name } else { "" }
}

pub fn see(mark: Mark) -> Seen {
  seen = familiar.get(mark.outline) else look_at(Figure(mark.outline))
  Seen { ..seen, bounds: seen.bounds.moved(F64(mark.x), F64(mark.y)), y: seen.y + F64(mark.y) }
}

pub fn has_ink_in(mark: Mark, area: Bounds) -> Bool {
  if not see(mark).bounds.touches(area) { return false }
  figure = Figure(mark.outline)
  steps = List.filled_by(21, i => F64(i) / 20.0)
  (left, top) = (area.left - F64(mark.x), area.top - F64(mark.y))
  steps.any(
    across => steps.any(
      down => figure.covers(left + across * area.width(), top + down * area.height())
    )
  )
}

// This only saves looking at the same outlines over and over.
const familiar = Map.of(Glyph.all, glyph => (glyph.outline, look_at(Figure(glyph.outline))))

fn look_at(figure: Figure) -> Seen {
  bounds = figure.bounds()
  if line_in(figure) is some(look) { return Seen { look, bounds, y: bounds.center().y } }
  if sketches.first_where(sketch => sketch.matches(figure, bounds)) is some(found) {
    return Seen {
      look: :symbol(found.name),
      bounds,
      y: bounds.top + F64(found.rows_above) * cell_height,
    }
  }

  Seen { look: if is_arch(figure) { :arch } else { :symbol("blot") }, bounds, y: bounds.center().y }
}

fn line_in(figure: Figure) -> Look? {
  if figure.polygons is not [[_, _, _, _]] { return none }
  bounds = figure.bounds()
  if min(bounds.width(), bounds.height()) < 5.0 { return none }
  if min(bounds.width(), bounds.height()) > thickest_line { return :block }
  if bounds.height() > thickest_line { :upright } else { :level }
}

// An arch is thin in the middle, and bends well away from the straight line between its ends.
fn is_arch(figure: Figure) -> Bool {
  [points] = figure.polygons else return false
  (some(from), some(to)) =
    (points.min_by(point => point.x), points.max_by(point => point.x)) else return false
  crown = points.filter(point => (2.0 * point.x - from.x - to.x).abs() < 4.0)
  [outer, inner] = crown.map(point => (point.y - (from.y + to.y) / 2.0).abs()) else return false
  inner > 10.0 and 5.0 < outer - inner < thickest_line
}

data Sketch { name: Text, rows: List<Text>, rows_above: Int }

const sketches = chart.utf8_lossy().trim().split_text("\n\n").list().flat_map(read_sketches)

// Sketches stand side by side, and each begins where its name does.
fn read_sketches(band: Str) -> List<Sketch> {
  lines = band.lines()
  lines[0].words().list().map(name => {
    left = " {lines[0]} ".find_bytes(" {name} ") else panic("it came from that line")
    rows = lines[1..].map(line => "{line[min(left, line.size)..].cut(' ').0}")
    Sketch {
      name,
      rows: rows.filter(row => row != "" and not row.has('-')),
      rows_above: rows.find_where(row => row.has('-')) else panic("a sketch has a row of dashes"),
    }
  })
}

fn Sketch.matches(self, figure: Figure, bounds: Bounds) -> Bool {
  if (bounds.height() / cell_height - F64(@rows.size)).abs() > 1.0 { return false }
  if (bounds.width() / cell_width - F64(@rows[0].size)).abs() > 1.0 { return false }
  var inked = 0, wrong = 0
  for down, row in @rows {
    y = bounds.top + (F64(down) + 0.5) * cell_height
    for across, cell in row.bytes {
      x = bounds.left + (F64(across) + 0.5) * cell_width
      if cell == '#' { inked += 1 }
      if (cell == '#') != figure.covers(x, y) { wrong += 1 }
    }
  }

  wrong * 10 <= inked
}

fn seen_alone(glyph: Glyph) -> Seen { see(ink.glyph(glyph, 0, 0)) }

test "each symbol looks like its sketch, and is read at the height of its origin" {
  glyph = each(Glyph.all.filter(glyph => glyph is not (:whole_rest | :half_rest)))
  expect seen_alone(glyph).name() == glyph.name
  expect seen_alone(glyph).y.abs() <= cell_height / 2.0
}

test "a whole rest hangs from the fourth line, and a half rest sits on the third" {
  (whole, half) = (seen_alone(:whole_rest), seen_alone(:half_rest))
  expect whole.look is :block and whole.bounds.top == -100.0 and whole.bounds.height() < 60.0
  expect half.look is :block and half.bounds.bottom == 0.0 and half.bounds.height() < 60.0
}

test "each symbol's ink stays in the room that's kept for it" {
  glyph = each(Glyph.all)
  bounds = seen_alone(glyph).bounds
  expect bounds.width() < F64(glyph.width + 5)
  expect F64(glyph.top - 5) < bounds.top and bounds.bottom < F64(glyph.bottom + 5)
}
