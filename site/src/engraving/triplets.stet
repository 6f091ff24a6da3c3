// Marks each triplet with a 3, above the staff, where it's clear of the lyrics.
import ../music/groups
import ../music/meter { Meter }
import ./ink { Ink, Label, Mark }
import ./columns { Column, beams_of }
import ./curves { Curve }

const clearance = 120
const hook = 60
const number_room = 65
const thickness = 10

// `arches` are the line's ties and slurs, which a 3 has to clear.
pub fn draw(columns: [Column], arches: [Curve], meter: Meter) -> Ink {
  pieces = columns.map(column => column.piece)
  beams = beams_of(columns, meter)
  var drawn = Ink {}
  for group in groups.triplets(pieces) {
    (left, right) = (columns[group.first].left(), columns[group.last].right())
    tops = columns[group.first..=group.last].map(column => column.top())
      + arches.filter(arch => arch.mark.x < right and left < arch.right).map(arch => arch.mark.top)
    y = min(tops.min() else 0, ink.staff_top) - clearance

    // A beam just under the number already shows which notes are meant.
    if beams.has(group) and columns[group.first].is_stem_up() {
      drawn.labels.push(number((columns[group.first].right() + right) / 2, y + 30))
    } else {
      drawn.labels.push(number((left + right) / 2, y))
      drawn.marks.append(bracket(left - 20, right + 20, y))
    }
  }

  drawn
}

fn number(x: Int, y: Int) -> Label { Label { lettering: :triplet, text: "3", x, y: y + 50 } }

fn bracket(left: Int, right: Int, y: Int) -> List<Mark> {
  middle = (left + right) / 2
  [
    ink.vertical("bracket", left, y, y + hook, thickness),
    ink.horizontal("bracket", left, middle - number_room, y, thickness),
    ink.horizontal("bracket", middle + number_room, right, y, thickness),
    ink.vertical("bracket", right, y, y + hook, thickness),
  ]
}
