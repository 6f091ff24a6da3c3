// Writes a score as an SVG file, for a worksheet or a slide.
import markup
import ../score { Score }
import ./ink { Ink, Label, Lettering, Mark }
import ./systems { page_width, units_per_pixel }
import ./text_width { text_width }

const margin = 200

pub fn to_svg(score: Score) -> Text {
  var parts = List<Html>(), y = 0
  if not score.song.title.is_blank() {
    y = Lettering.title.size * 3 / 2
    parts.push(title(score.song.title))
  }

  for system in systems.engrave(score, page_width) {
    shapes = draw(system.ink) + system.pieces.flat_map(piece => draw(piece.ink))
    place =
      "translate(0 {y}) scale({F64(page_width) / F64(system.width)}) translate(0 {-system.top})"
    parts.push("<g transform='{place}'>{shapes}</g>")
    y += system.height * page_width / system.width
  }

  (width, height) = (page_width + 2 * margin, y + 2 * margin)
  picture: Html = """
    <svg xmlns="http://www.w3.org/2000/svg" viewBox="{-margin} {-margin} {width} {height}"
      width="{width / units_per_pixel}" height="{height / units_per_pixel}"
      font-family="{ink.font}" text-anchor="middle">{parts}</svg>
    """
  picture.xml()
}

// A title that's too long for the page is shrunk.
fn title(text: Str) -> Html {
  width = max(page_width, text_width(text, Lettering.title.size))
  label = Label { lettering: :title, text, x: width / 2, y: Lettering.title.size }
  "<g transform='scale({F64(page_width) / F64(width)})'>{draw_label(label)}</g>"
}

fn draw(drawn: Ink) -> List<Html> { drawn.marks.map(draw_mark) + drawn.labels.map(draw_label) }

fn draw_mark(mark: Mark) -> Html {
  "<path transform='translate({mark.x} {mark.y})' d='{mark.outline}'/>"
}

fn draw_label(label: Label) -> Html {
  lettering = label.lettering
  """
    <text x="{label.x}" y="{label.y}" font-size="{lettering.size}" font-weight="{lettering.weight}"
      font-style="{lettering.slant}">{label.text}</text>
    """
}
