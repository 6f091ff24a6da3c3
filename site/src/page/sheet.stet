// The sheet of music.
import browser
import ../engraving/ink { Ink }
import ../engraving/systems { DrawnPiece, System, page_width, units_per_pixel }
import ../limits { too_long_message }
import ../reading/lyrics { Turn }
import ./desk
import ./editor
import ./layout
import ./player
import ./scrolling

// A sheet that's narrower than this is drawn smaller, so that its lines still hold a few bars.
const least_width = 4800

const longest_reach = 115

// A note can be clicked anywhere in a strip, from the top of its line to the bottom. That reaches
// no more than halfway to either neighbor.
fn strip_reach(pieces: [DrawnPiece], index: Int) -> Int {
  var width = 2 * longest_reach
  if index > 0 { width = min(width, pieces[index].x - pieces[index - 1].x) }
  if index + 1 < pieces.size { width = min(width, pieces[index + 1].x - pieces[index].x) }
  width / 2
}

fn pick_note(index: Int, is_touch: Bool) {
  span = desk.tune.notes.get(index)?.span else return
  desk.move_caret(span.start)
  player.sound_note(index)

  // On a touch screen, moving the focus would bring up a keyboard that covers the music.
  if is_touch { scrolling.bring_into_view(".lit_note") } else { editor.select_text(span) }
}

task follow_lit_note {
  restart on player.lit

  // A sideways phone shows just two lines, so it makes room for both of a note that's tied across.
  if layout.current is :sideways {
    scrolling.bring_into_view(".sheet svg:nth-last-child(1 of :has(.lit)) .lit")
  }

  scrolling.bring_into_view(".note.lit")
}

pub view Sheet() {
  var pixels = 720
  var is_printing = false
  live width = if @is_printing { page_width } else { max(@pixels * units_per_pixel, least_width) }
  live engraved = if desk.score is some(shown) { systems.engrave(shown, @width) } else { [] }

  fn watch_width(element: HTMLElement) {
    ResizeObserver(_ => @pixels = element.client_width).observe(element)
    window.on_beforeprint(_ => @is_printing = true)
    window.on_afterprint(_ => @is_printing = false)
  }

  <article class="sheet" aria-label="Sheet music">
    <h2>{desk.song.title}</h2>
    <div on.mount={watch_width(element)}>
      for i, system in @engraved key i {
        <Staff system={system} number={i + 1}/>
      }
    </div>
    if desk.score is none {
      <p class="too-long" role="alert">{too_long_message}</p>
    } else if desk.tune.notes.is_empty() {
      <p class="invitation">"Type a few notes, such as C D E2, and they’ll appear here."</p>
    }
  </article>
}

view Staff(system: System, number: Int) {
  <svg
    viewBox="0 {system.top} {system.width} {system.height}"
    font-family={ink.font}
    text-anchor="middle"
    role="img"
    aria-label="Line {number} of the music"
  >
    <Inked drawn={system.ink}/>
    for i, piece in system.pieces key i {
      reach = strip_reach(system.pieces, i)

      // From the keyboard, a note is reached by moving the caret to its letter.
      <g
        role="presentation"
        class="note"
        class.lit={piece.note == player.lit}
        data-note={piece.note}
        on.click={pick_note(piece.note, event.touch)}
      >
        <rect
          x={piece.x - reach}
          y={system.top + 60}
          width={2 * reach}
          height={system.height - 80}
          rx="50"
        />
        <Inked
          drawn={piece.ink}
          turn={if piece.note == player.lit { player.turn } else { :all_verses }}
        />
      </g>
    }
  </svg>
}

fn is_unsung(verse: Int?, turn: Turn) -> Bool {
  verse is some(number) and not turn.includes(number)
}

view Inked(drawn: Ink, turn: Turn = :all_verses) {
  for i, mark in drawn.marks key i {
    <path
      class.unsung={is_unsung(mark.verse, turn)}
      data-mark={mark.name}
      d={mark.outline}
      transform="translate({mark.x} {mark.y})"
    />
  }
  for i, label in drawn.labels key i {
    lettering = label.lettering
    <text
      class={lettering.name}
      class.unsung={is_unsung(label.verse, turn)}
      x={label.x}
      y={label.y}
      font-size={lettering.size}
      font-weight={lettering.weight}
      font-style={lettering.slant}
    >
      {label.text}
    </text>
  }
}
