// Reads an SVG back as a browser would. It uses none of the code that draws one.

// An element, with its position in the whole picture.
pub data Shape {
  kind: Text = "",  // The sprite that it uses, such as #cow, or else its class, or else its tag.
  part: Text = "",  // The id of the nearest group around it that has one.
  x: Int = 0,
  y: Int = 0,
  text: Text = "",  // With a bar between its spans.
  tag: Text = "",   // All that's between its angle brackets.
  is_displayed: Bool = true,
  change: Change? = none,
}

// What a <set> does to the group that it begins, between two times in milliseconds.
pub data Change { begin: Int, end: Int, is_displayed: Bool }

pub fn Shape.attribute(self, name: Str) -> Text? {
  rest = try @tag.cut_text(" {name}=\"").1
  rest.cut('"').0
}

pub fn number(text: Str) -> Int { text.to_int() else panic("expected a whole number") }

pub fn Shape.number(self, name: Str) -> Int {
  number(@attribute(name) else panic("an attribute is missing"))
}

// Leaves out the suffix that tells a sprite from other pictures'.
fn name_in(id: Str) -> Text { id.cut('-').0 }

fn shape_in(parent: Shape, tag: Str) -> Shape {
  var shape = Shape { ..parent, text: "", tag: tag.replace("'", "\"") }
  if shape.attribute("display") == "none" { shape.is_displayed = false }
  shape.kind =
    shape.attribute("href").map(name_in) else shape.attribute("class") else tag.cut(' ').0
  shape.part = shape.attribute("id").map(name_in) else parent.part
  (x, y) = if tag.starts_with("circle ") { ("cx", "cy") } else { ("x", "y") }
  shape.x += number(shape.attribute(x) else "0")
  shape.y += number(shape.attribute(y) else "0")
  if tag.cut_text("translate(").1 is some(rest) {
    offset = rest.cut(')').0.words().map(number)
    shape.x += offset[0]
    shape.y += offset[1]
  }

  shape
}

fn change_of(set: Shape) -> Change {
  expect set.attribute("attributeName") == "display" and set.change is none
  times = ["begin", "end"].map(name => {
    number(set.attribute(name)?.strip_suffix("ms") else panic("expected a time in ms"))
  })

  Change { begin: times[0], end: times[1], is_displayed: set.attribute("to") != "none" }
}

fn elements(source: Str) -> List<Shape> {
  var closed = List<Shape>(), open: List<Shape> = [Shape {}]
  for piece in source.split('<') {
    (tag, some(text)) = piece.cut('>') else continue
    if not tag.starts_with("/") { open.push(shape_in(open[open.size - 1], tag)) }
    if tag.starts_with("/") or tag.ends_with("/") {
      shape = open.pop() else panic("a tag was closed twice")
      if shape.kind == "set" {
        open[open.size - 1].change = change_of(shape)
      } else if tag != "/tspan" {
        closed.push(shape)
      }
    }

    if text.is_blank() { continue }
    edit holder = open.last_where(shape => not shape.tag.starts_with("tspan")) else continue
    holder.text += if holder.text.is_empty() { text } else { "|{text}" }
  }

  expect open.size == 1
  closed
}

// An animation's player paints nothing. It's a style and a script, and a group around the race.
fn is_of_the_player(shape: Shape) -> Bool { shape.kind is "player" | "cornrace" }

pub fn player(source: Str) -> List<Shape> { elements(source).filter(is_of_the_player) }

// All but the player.
pub fn shapes(source: Str) -> List<Shape> {
  var all = elements(source)
  all.retain(shape => not is_of_the_player(shape))
  all
}

// The ids that the sprites are called by.
pub fn references(source: Str) -> Set<Text> {
  Set.of(shapes(source).filter_map(shape => shape.attribute("href")?.strip_prefix("#")))
}

// The source of the first group that has each id. A sprite's ends with its line.
pub fn definitions(source: Str) -> Map<Text, Text> {
  var first = Map<Text, Text>()
  for line in source.lines() {
    (_, some(rest)) = line.cut_text(" id=\"") else continue
    id = rest.cut('"').0
    if not first.has(id) { first[id] = line }
  }

  first
}

pub fn frame(all: [Shape], ms: Int) -> List<Shape> {
  all.filter(shape => match shape.change {
    some(change) if change.begin <= ms < change.end => change.is_displayed
    else => shape.is_displayed
  })
}

pub fn in_part(all: [Shape], part: Str) -> List<Shape> { all.filter(shape => shape.part == part) }
pub fn of_kind(all: [Shape], kind: Str) -> List<Shape> { all.filter(shape => shape.kind == kind) }

pub fn only(all: [Shape], kind: Str) -> Shape {
  found = of_kind(all, kind)
  expect (kind, found.size) == (kind, 1)
  found[0]
}

pub fn texts(all: [Shape], kind: Str) -> List<Text> { of_kind(all, kind).map(shape => shape.text) }

test "a shape is moved by the groups around it" {
  all = shapes(`<g id="a" transform="translate(1 2)"><text x='3'>b<tspan>c</tspan></text></g>`)
  found = only(all, "text")
  expect (found.part, found.x, found.y, found.text) == ("a", 4, 2, "b|c")
}
