// Engraves a score. A system is one line of music, with all that belongs to it.
import ../music/meter { Meter }
import ../score { Score }
import ./curves { Curve }
import ./endings
import ./heads
import ./ink { Ink }
import ./lines { Line }
import ./columns { Column, Syllable }
import ./staff
import ./stems
import ./triplets
import ./underlay { SungLine }

pub const units_per_pixel = 10

// Across a sheet of paper, this gives a staff that's about 8 mm high.
pub const page_width = 8800

// Every system reaches at least this far from its middle line, so that the page doesn't jump about
// as notes are typed.
const least_reach = 480
const edge_margin = 70
const lyric_drop = 190

// What's drawn for one piece of a note, and lights up with that note.
pub data DrawnPiece { note: Int, x: Int, ink: Ink }

// A system is wider than was asked for only if a single bar doesn't fit. It's then to be shrunk.
pub data System { width: Int, top: Int, height: Int, ink: Ink, pieces: List<DrawnPiece> }

pub fn engrave(score: Score, width: Int) -> List<System> {
  all = lines.lay_out(score, width)
  var engraved = List<System>(), held_over = List<Syllable>()
  for i, line in all {
    columns = line.bars.flat_map(bar => bar.columns)
    following = if i + 1 == all.size { none } else { some(all[i + 1].bars[0].columns[0]) }
    sung = SungLine { columns, end: line.end, held_over, following }
    engraved.push(draw(line, sung, score, width))
    held_over = sung.held_on()
  }

  engraved
}

fn draw(line: Line, sung: SungLine, score: Score, width: Int) -> System {
  columns = sung.columns
  ties = List.filled_by(columns.size, i => curves.ties(columns, i, line.end))
  slurs = curves.slurs(columns, line.end)
  var shared = draw_staff(line, ties.flatten() + slurs, score.song.meter)
  shared.marks.append(slurs.map(slur => slur.mark))
  var pieces = List.filled_by(columns.size, i => draw_piece(columns[i], ties[i]))
  shared.add(endings.draw(line, columns, score.tune.repeats, highest(shared, pieces)))

  // The lyrics come last, since they go below everything else.
  baseline = max(lowest(shared, pieces), ink.staff_bottom + ink.staff_space) + lyric_drop
  for i in 0..pieces.size { pieces[i].ink.add(underlay.draw(sung, i, baseline)) }

  framed(shared, pieces, max(width, line.end))
}

fn draw_piece(column: Column, ties: [Curve]) -> DrawnPiece {
  marks = heads.draw(column) + stems.draw(column) + ties.map(tie => tie.mark)
  DrawnPiece { note: column.piece.note, x: column.x, ink: Ink { marks } }
}

fn draw_staff(line: Line, arches: [Curve], meter: Meter) -> Ink {
  var drawn = Ink { marks: staff.lines(line.end) }
  drawn.add(line.opening.ink)
  for i, bar in line.bars {
    drawn.add(triplets.draw(bar.columns, arches, meter))
    drawn.marks.extend(bar.beams)
    drawn.marks.append(line.dividers_of(i).flat_map(staff.draw_divider))
  }

  drawn
}

fn framed(take shared: Ink, take pieces: List<DrawnPiece>, width: Int) -> System {
  top = min(highest(shared, pieces), -least_reach) - edge_margin
  bottom = max(lowest(shared, pieces), least_reach) + edge_margin
  System { width, top, height: bottom - top, ink: shared, pieces }
}

fn highest(shared: Ink, pieces: [DrawnPiece]) -> Int {
  min(shared.top(), pieces.map(piece => piece.ink.top()).min() else 0)
}

fn lowest(shared: Ink, pieces: [DrawnPiece]) -> Int {
  max(shared.bottom(), pieces.map(piece => piece.ink.bottom()).max() else 0)
}
