// Engraves a text, and finds marks by their names, for the engraving tests.
import ../score { Score }
import ../song { Song }
import ./figures { Bounds, Figure }
import ./ink { Ink, Label, Mark }
import ./systems { System }

pub fn engraved(text: Str, width: Int = 9000) -> List<System> {
  systems.engrave(Score(Song { text }), width)
}

// The ink that the pieces share and then each one's own, which is the order in which it's drawn.
pub fn inks_of(system: System) -> List<Ink> { [system.ink] + system.pieces.map(piece => piece.ink) }

pub fn all_ink(system: System) -> Ink {
  var drawn = Ink {}
  for part in inks_of(system) { drawn.add(part) }
  drawn
}

pub fn marks_in(system: System, name: Str) -> List<Mark> {
  all_ink(system).marks.filter(mark => mark.name == name)
}

// Those on the first line.
pub fn marks(text: Str, name: Str) -> List<Mark> { marks_in(engraved(text)[0], name) }

pub fn bounds_in(system: System, name: Str) -> List<Bounds> {
  marks_in(system, name).map(mark => Figure(mark.outline).bounds().moved(F64(mark.x), F64(mark.y)))
}

pub fn lyrics_in(system: System) -> List<Label> {
  system.pieces.flat_map(piece => piece.ink.labels)
}
