// Just enough of an SVG viewer to say what color a point of a picture has. It refuses any element
// or attribute that it doesn't know, since that might hide something.
import colors
import html { Tag }

pub data Point { x: F64, y: F64 }

fn Point.distance(self, other: Point) -> F64 {
  ((@x - other.x).powi(2) + (@y - other.y).powi(2)).sqrt()
}

fn Point.toward(self, other: Point, part: F64) -> Point {
  Point { x: @x + (other.x - @x) * part, y: @y + (other.y - @y) * part }
}

fn Point.distance_to_line(self, from: Point, to: Point) -> F64 {
  along = (@x - from.x) * (to.x - from.x) + (@y - from.y) * (to.y - from.y)
  @distance(from.toward(to, (along / from.distance(to).powi(2)).clamp(0.0, 1.0)))
}

// Each channel is from 0 to 1.
pub data Color { red: F64, green: F64, blue: F64 }

pub fn Color.named(name: Str) -> Color {
  color = colors.parse(name) else panic("not a color: {name}")
  expect color.alpha() == 255
  Color {
    red: F64(color.red()) / 255.0,
    green: F64(color.green()) / 255.0,
    blue: F64(color.blue()) / 255.0,
  }
}

fn Color.mix(self, other: Color, part: F64) -> Color {
  Color {
    red: @red + (other.red - @red) * part,
    green: @green + (other.green - @green) * part,
    blue: @blue + (other.blue - @blue) * part,
  }
}

pub fn Color.lightness(self) -> F64 { 0.3 * @red + 0.59 * @green + 0.11 * @blue }

pub fn Color.contrast(self, other: Color) -> F64 {
  max((@red - other.red).abs(), max((@green - other.green).abs(), (@blue - other.blue).abs()))
}

fn number(text: Str) -> F64 { text.to_float() else panic("not a number: {text}") }

// A picture that's sized for paper has to be drawn in hundredths of a millimeter.
fn length(text: Str) -> F64 {
  if text.strip_suffix("mm") is some(digits) {
    (number(digits) * 100.0).round()
  } else {
    number(text)
  }
}

fn points(text: Str) -> List<Point> {
  text.words().map(word => number(word)).chunks(2).map(pair => Point { x: pair[0], y: pair[1] })
}

// Turns a path into straight lines, and also lists the control point of each of its curves.
fn flatten(path: Str) -> (List<(Point, Point)>, List<Point>) {
  var lines = List<(Point, Point)>(), controls = List<Point>()
  var start = Point { x: 0.0, y: 0.0 }, here = start, rest = path
  while not rest.is_empty() {
    end = 1 + (rest[1..].bytes.find_where(byte => byte.is_letter()) else rest.size - 1)
    operands = rest[1..end]
    stops: List<Point> = match rest[0] {
      'M' => {
        start = points(operands)[0]
        here = start
        []
      }
      'L' => points(operands)
      'h' => [Point { ..here, x: here.x + number(operands) }]
      'v' => [Point { ..here, y: here.y + number(operands) }]
      'Q' => {
        [control, to] = points(operands) else panic("not a curve")
        controls.push(control)
        parts: List<F64> = [0.25, 0.5, 0.75, 1.0]
        parts.map(part => here.toward(control, part).toward(control.toward(to, part), part))
      }
      'Z' => [start]
      else => panic("not a known command: {rest}")
    }

    for stop in stops {
      if stop != here { lines.push((here, stop)) }
      here = stop
    }

    rest = rest[end..]
  }

  (lines, controls)
}

// An element, with what it inherits. `origin` is where its (0, 0) lies on the page.
pub type Element {
  pub name: Text = "",
  attributes: Map<Text, Text> = Map(),
  origin: Point = Point { x: 0.0, y: 0.0 },
  opacity: F64 = 1.0,
  is_drawn: Bool = true,
  pub lines: List<(Point, Point)> = [],
  pub controls: List<Point> = [],
}

const inherited = """
  fill stroke stroke-width stroke-linecap stroke-linejoin stroke-dasharray
  font-family font-size font-style font-weight text-anchor
  """
const own = """
  xmlns viewbox id href transform opacity
  x y width height cx cy r fx fy d pathlength offset stop-color
  """

pub fn Element.get(self, name: Str) -> Str? { @attributes.get(name) }
pub fn Element.number(self, name: Str) -> F64 { number(@get(name) else "0") }

pub fn Element.place(self, x: Str = "x", y: Str = "y") -> Point {
  Point { x: @origin.x + @number(x), y: @origin.y + @number(y) }
}

fn Element.child(self, tag: Tag) -> Element {
  var child = Element { ..self, name: tag.name, is_drawn: @is_drawn and tag.name != "defs" }
  child.attributes.retain((name, _) => inherited.words().has(name))
  for (name, value) in tag.attributes {
    expect inherited.words().has(name) or own.words().has(name)
    child.attributes[name] = value
  }

  if tag.get("transform") is some(transform) {
    shift = points(transform.trim_prefix("translate(").trim_suffix(")"))[0]
    child.origin = Point { x: @origin.x + shift.x, y: @origin.y + shift.y }
  }

  child.opacity *= number(tag.get("opacity") else "1")
  (child.lines, child.controls) = flatten(tag.get("d") else "")
  child
}

// Returns how far a point is from the outline, and whether it's inside.
fn Element.measure(self, point: Point) -> (F64, Bool) {
  match @name {
    "circle" => {
      beyond = point.distance(@place("cx", "cy")) - @number("r")
      (beyond.abs(), beyond < 0.0)
    }
    "rect" => {
      Point { x, y } = @place()
      beyond = max(
        max(x - point.x, point.x - x - @number("width")),
        max(y - point.y, point.y - y - @number("height")),
      )
      (beyond.abs(), beyond < 0.0)
    }
    "path" => {
      expect @get("fill") == "none"
      local = Point { x: point.x - @origin.x, y: point.y - @origin.y }
      var nearest = F64.infinity()
      for (from, to) in @lines { nearest = min(nearest, local.distance_to_line(from, to)) }

      (nearest, false)
    }
    else => panic("not a known shape: {@name}")
  }
}

// `shapes` is in the order of painting, and each text comes with its words.
pub type Page {
  pub width: F64 = 0.0,
  pub height: F64 = 0.0,
  pub shapes: List<Element> = [],
  pub texts: List<(Element, Text)> = [],
  gradients: Map<Text, List<(F64, Color)>> = Map(),
}

pub fn view(svg: Str) -> Page {
  var defined = Map<Text, Tag>()
  view_after(svg, edit defined)
}

pub fn ids(svg: Str) -> List<Text> {
  var found = List<Text>()
  for token in html.tokens(svg) {
    if token is :start(tag) and tag.get("id") is some(id) { found.push(id) }
  }

  found
}

// Shows pictures that are pasted into one web page. As in a browser, an id means the first element
// on that page that has it.
pub fn view_pasted(svgs: [Text]) -> List<Page> {
  var pages = List<Page>(), defined = Map<Text, Tag>(), gradients = Map<Text, List<(F64, Color)>>()
  for svg in svgs {
    var page = view_after(svg, edit defined)
    for paint in page.gradients.keys() {
      page.gradients[paint] = gradients.get_or_insert(paint, page.gradients[paint])
    }

    pages.push(page)
  }

  pages
}

fn view_after(svg: Str, edit defined: Map<Text, Tag>) -> Page {
  var page = Page {}, open: List<Element> = [Element {}]
  for token in html.tokens(svg) {
    parent = open[open.size - 1]
    match token {
      :start(tag) => {
        if tag.get("id") is some(id) and not defined.has("#{id}") { defined["#{id}"] = tag }
        var element = parent.child(tag)
        if not tag.is_self_closing { open.push(element) }
        if tag.name == "use" {
          element.origin = element.place()
          element = element.child(defined.get(tag.get("href") else "") else panic("a broken link"))
        }

        page.add(element, parent)
      }
      :end(name) => expect open.pop()?.name == name
      :text(words) => if parent.name == "text" and parent.is_drawn {
        page.texts.push((parent, words))
      }
      :comment(_) => {}
    }
  }

  expect open.size == 1
  page
}

fn Page.add(edit self, element: Element, parent: Element) {
  match element.name {
    "svg" => {
      @width = length(element.get("width") else "")
      @height = length(element.get("height") else "")
      expect element.get("xmlns") == "http://www.w3.org/2000/svg"
      expect element.get("viewbox") == "0 0 {@width} {@height}"
    }
    "stop" => {
      stop = (element.number("offset"), Color.named(element.get("stop-color") else "black"))
      @gradients.get_or_insert("url(#{parent.get("id") else ""})", []).push(stop)
    }
    "title" | "text" | "g" | "defs" | "radialgradient" => {}
    // Dashes are left out, so the string has to show without its beads.
    else => if element.is_drawn and element.get("stroke-dasharray") is none {
      @shapes.push(element)
    }
  }
}

// A gradient is taken to run from its circle's center to its rim.
fn Page.paint(self, paint: Str, shape: Element, point: Point) -> Color {
  stops = @gradients.get(paint) else return Color.named(paint)
  out = point.distance(shape.place("cx", "cy")) / shape.number("r")
  next = stops.find_where(((offset, _)) => offset > out) else return stops[stops.size - 1].1
  if next == 0 { return stops[0].1 }
  ((from, inner), (to, outer)) = (stops[next - 1], stops[next])
  inner.mix(outer, (out - from) / (to - from))
}

pub fn Page.color_at(self, point: Point) -> Color {
  expect 0.0 <= point.x <= @width and 0.0 <= point.y <= @height
  var color = Color.named("white")
  for shape in @shapes {
    (distance, is_inside) = shape.measure(point)
    is_on_outline = distance < number(shape.get("stroke-width") else "1") / 2.0
    for (is_hit, paint) in [
      (is_inside, shape.get("fill") else "black"),
      (is_on_outline, shape.get("stroke") else "none"),
    ] {
      if is_hit and paint != "none" {
        color = color.mix(@paint(paint, shape, point), shape.opacity)
      }
    }
  }

  color
}
