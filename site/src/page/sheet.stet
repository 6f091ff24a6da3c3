// The sheet of music.
import browser
import ../engraving/ink { Ink }
import ../engraving/systems { System }
import ./desk

// How many of the engraver's units go into a pixel. A narrow sheet is drawn smaller than that, so
// that its lines still hold a few bars.
const units_per_pixel = 10
const least_width = 4400

pub view Sheet() {
  var pixels = 720
  live engraved = systems.engrave(desk.score, max(@pixels * units_per_pixel, least_width))

  <article class="sheet" aria-label="Sheet music">
    <h2>{desk.song.title}</h2>
    <div on.mount={ResizeObserver(_ => @pixels = element.client_width).observe(element)}>
      for i, system in @engraved key i {
        <Staff system={system} number={i + 1}/>
      }
    </div>
    if desk.score.bars.is_empty() {
      <p class="invitation">"Type a few notes, such as C D E2, and they’ll appear here."</p>
    }
  </article>
}

view Staff(system: System, number: Int) {
  <svg
    viewBox="0 {system.top} {system.width} {system.height}"
    font-family={ink.font}
    text-anchor="middle"
    role="img"
    aria-label="Line {number} of the music"
  >
    <Inked drawn={system.ink}/>
    for i, piece in system.pieces key i {
      <g class="note" data-note={piece.note}><Inked drawn={piece.ink}/></g>
    }
  </svg>
}

view Inked(drawn: Ink) {
  for i, mark in drawn.marks key i {
    <path data-mark={mark.name} d={mark.outline} transform="translate({mark.x} {mark.y})"/>
  }
  for i, label in drawn.labels key i {
    lettering = label.lettering
    <text
      class={lettering.name}
      x={label.x}
      y={label.y}
      font-size={lettering.size}
      font-weight={lettering.weight}
      font-style={lettering.slant}
    >
      {label.text}
    </text>
  }
}
