import html
import ../examples
import ../song { Song }
import ./ink_helpers { inks_of }
import ./systems { System }

// Where a group's origin is in the whole picture, and how much its contents are enlarged.
data Place { x: F64 = 0.0, y: F64 = 0.0, scale: F64 = 1.0 }

fn Place.moved(self, x: F64, y: F64) -> Place {
  Place { x: @x + @scale * x, y: @y + @scale * y, scale: @scale }
}

fn Place.transformed(self, transform: Str) -> Place {
  (step, some(rest)) = transform.cut(')') else return self
  (name, arguments) = step.trim().cut('(')
  next = match (name, numbers_in(arguments)) {
    ("translate", [x, y]) => @moved(x, y)
    ("scale", [factor]) => Place { ..self, scale: @scale * factor }
    else => panic("a transform is neither a move nor a scaling")
  }

  next.transformed(rest)
}

fn numbers_in(text: Str?) -> List<F64> {
  (text else "").words().list().filter_map(word => word.to_float())
}

// `content` is a path's outline, or a text's size and words.
data Item { content: Text, place: Place }

data Picture { view_box: List<F64> = [], size: List<F64> = [], items: List<Item> = [] }

fn Picture.new(svg: Str) -> Picture {
  var picture = Picture {}, places: List<Place> = [Place {}]
  for token in html.tokens(svg) {
    match token {
      :start(tag) => {
        place = places[places.size - 1].transformed(tag.get("transform") else "")
        picture.add(tag, place)
        if not tag.is_self_closing { places.push(place) }
      }
      :end(_) => _ = places.pop()
      :text(words) => picture.items[picture.items.size - 1].content += words
      :comment(_) => {}
    }
  }

  picture
}

fn Picture.add(edit self, tag: html.Tag, place: Place) {
  match tag.name {
    "svg" => {
      @view_box = numbers_in(tag.get("viewbox"))
      @size = numbers_in(tag.get("width")) + numbers_in(tag.get("height"))
    }
    "path" => @items.push(Item { content: tag.get("d") else "", place })
    "text" => @items.push(Item {
      content: "{tag.get("font-size") else ""} ",
      place: place.moved(numbers_in(tag.get("x"))[0], numbers_in(tag.get("y"))[0]),
    })
    else => {}
  }
}

// What a system should add to the picture, if the left end of its middle line is at `origin`.
fn items_of(system: System, origin: Place) -> List<Item> {
  var items = List<Item>()
  for drawn in inks_of(system) {
    for mark in drawn.marks {
      items.push(Item { content: mark.outline, place: origin.moved(F64(mark.x), F64(mark.y)) })
    }

    for label in drawn.labels {
      content = "{label.lettering.size} {label.text}"
      items.push(Item { content, place: origin.moved(F64(label.x), F64(label.y)) })
    }
  }

  items
}

fn Place.is_at(self, other: Place) -> Bool {
  (@x - other.x).abs() < 0.01 and (@y - other.y).abs() < 0.01 and @scale == other.scale
}

// Its lines differ in height, and the second has to be shrunk to fit the page.
const uneven = Song { text: "B''4 " + "C#/8 Cb/8 ".repeat(16) + "C,,4" }

test "the picture has every mark in its place, and each line just below the one before" {
  song = each(examples.all + [uneven, Song {}])
  picture = Picture(to_svg(Score(song)))
  var rest = picture.items[..], bottom = 0.0
  if song.title != "" {
    expect rest[0] == Item { content: "340 {song.title}", place: Place { x: 4400.0, y: 340.0 } }
    rest = rest[1..]
    bottom = 510.0
  }

  for system in systems.engrave(Score(song), page_width) {
    first = system.ink.marks[0]
    origin = rest[0].place.moved(F64(-first.x), F64(-first.y))
    items = items_of(system, origin)
    for i, item in items {
      expect rest[i].content == item.content and rest[i].place.is_at(item.place)
    }

    rest = rest[items.size..]

    // A line's place is rounded to a whole unit.
    corner = origin.moved(0.0, F64(system.top))
    opposite = corner.moved(F64(system.width), F64(system.height))
    expect corner.x == 0.0 and (corner.y - bottom).abs() < 1.0 and opposite.x.round() == 8800.0
    bottom = opposite.y
  }

  [left, top, width, height] = picture.view_box else panic("a view box has four numbers")
  expect left < 0.0 and top < 0.0 and left + width > 8800.0 and top + height > bottom
  expect picture.size == [width, height].map(units => (units / 10.0).floor())
}

test "a long title is shrunk to fit, and stays centered" {
  // In Times at this size, a W is 320 units wide.
  place = Picture(to_svg(Score(Song { title: "W".repeat(55) }))).items[0].place
  expect place.scale.to_fixed(2) == "0.50" and place.x.round() == 4400.0
}

// One such character makes a browser show an error in place of the whole picture.
test "a control character that's pasted in stays out of the file" {
  pasted = each("\u{1}", "\u{b}", "\u{1f}", "\u{ffff}")
  svg = to_svg(Score(Song { title: "Ave{pasted}Maria", text: "C D\nla{pasted}la" }))
  expect svg.contains("Maria") and not svg.contains(pasted)
}
