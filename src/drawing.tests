// Reads an SVG back, as a viewer would. It panics at a kind of shape, or a shape's attribute, that
// it doesn't know, so that one can't change the picture unseen.
import html
import unicode

pub data Area { left: Int, top: Int, right: Int, bottom: Int }

pub fn Area.contains(self, other: Area) -> Bool {
  @left <= other.left and other.right <= @right and @top <= other.top and other.bottom <= @bottom
}

pub fn Area.overlaps(self, other: Area) -> Bool {
  @left < other.right and other.left < @right and @top < other.bottom and other.top < @bottom
}

// `x` and `y` are from the group's origin. `text` is a label's words, or any other shape's tooltip.
pub data Shape {
  element: Text,
  x: Int,
  y: Int,
  width: Int,
  height: Int,
  fill: Text,
  points: List<(Int, Int)> = [],
  text: Text = "",
}

// The shapes are in the order that they're painted.
pub data Group { top: Int = 0, shapes: List<Shape> = [] }

pub fn Group.all(self, element: Str) -> List<Shape> {
  @shapes.filter(shape => shape.element == element)
}

pub fn Group.rects(self) -> List<Shape> { @all("rect") }

pub fn Group.label(self) -> Shape {
  [label] = @all("text") else panic("a row has one label")
  label
}

pub fn Group.area(self, shape: Shape) -> Area {
  top = @top + shape.y
  Area { left: shape.x, top, right: shape.x + shape.width, bottom: top + shape.height }
}

// `page` has the shapes that are in no group: the background, the headings and the axis.
pub data Drawing {
  view: Area,
  patterns: Map<Text, Group> = Map(),
  page: Group = Group {},
  rows: List<Group> = [],
  legend: Group = Group {},
}

const known_attributes = "x y width height points fill stroke font-size font-weight text-anchor"
  + " shape-rendering pointer-events"

fn number(text: Str?) -> Int {
  text?.to_int() else panic("'{text else ""}' isn't a whole number")
}

// The box around a label. A monospace character is about 0.6 of the font's size wide.
fn label_of(tag: html.Tag, font_size: Int, fill: Str, text: Str) -> Shape {
  size = if tag.get("font-size") is some(own) { number(own) } else { font_size }
  half_width = (unicode.display_width(text) * size * 3).ceil_div(10)
  x = number(tag.get("x")) - match tag.get("text-anchor") {
    none => 0
    some("middle") => half_width
    some(other) => panic("text-anchor {other}")
  }

  y = number(tag.get("y")) - size * 4 / 5
  Shape { element: "text", x, y, width: 2 * half_width, height: size, fill, text }
}

fn outline_of(tag: html.Tag, fill: Str, text: Str) -> Shape {
  pairs = (tag.get("points") else "").words().map(pair => pair.cut(','))
  points = pairs.map(((x, y)) => (number(x), number(y)))
  (xs, ys) = (points.map(point => point.0).sorted(), points.map(point => point.1).sorted())
  (width, height) = (xs[xs.size - 1] - xs[0], ys[ys.size - 1] - ys[0])
  Shape { element: tag.name, x: xs[0], y: ys[0], width, height, fill, points, text }
}

fn shape_of(tag: html.Tag, root: html.Tag, text: Str) -> Shape {
  for attribute in tag.attributes {
    if not known_attributes.words().has(attribute.0) { panic("attribute {attribute.0}") }
  }

  fill = tag.get("fill") else root.get("fill") else "#000000"
  match tag.name {
    "rect" => Shape {
      element: "rect",
      x: number(tag.get("x") else "0"),
      y: number(tag.get("y") else "0"),
      width: number(tag.get("width")),
      height: number(tag.get("height")),
      fill,
      text,
    }
    "text" => label_of(tag, number(root.get("font-size")), fill, text)
    "polygon" | "polyline" => outline_of(tag, fill, text)
    else => panic("element {tag.name}")
  }
}

fn view_of(root: html.Tag) -> Area {
  [left, top, width, height] =
    (root.get("viewbox") else "").words().map(word => number(word)) else panic("no viewBox")
  if width != number(root.get("width")) or height != number(root.get("height")) {
    panic("the picture is scaled, so a unit isn't a pixel")
  }

  Area { left, top, right: left + width, bottom: top + height }
}

fn top_of(group: html.Tag) -> Int {
  number((group.get("transform") else "").trim_prefix("translate(0 ").trim_suffix(")"))
}

// The words in the element that opens at `at`, or in its title.
fn text_inside(tokens: [html.Token], at: Int) -> Text {
  var text = ""
  for token in tokens[at + 1..] {
    match token {
      :text(words) => text += words
      :start(tag) if tag.name == "title" => {}
      :end(_) => break
      else => return ""
    }
  }

  text
}

pub fn read(source: Str) -> Drawing {
  tokens = html.tokens(source)
  :start(root) = tokens[0] else panic("there's no root")
  var drawing = Drawing { view: view_of(root) }, group: Group? = none, name = ""
  for at, token in tokens {
    match token {
      :start(tag) if tag.name is "svg" | "title" => {}
      :start(tag) if tag.name == "pattern" => (group, name) = (Group {}, tag.get("id") else "")
      :start(tag) if tag.name == "g" =>
        (group, name) = (Group { top: top_of(tag) }, tag.get("class") else "")
      :start(tag) => {
        shape = shape_of(tag, root, text_inside(tokens, at).trim())
        if edit group is some(open) {
          open.shapes.push(shape)
        } else {
          drawing.page.shapes.push(shape)
        }
      }
      :end(element) if element is "pattern" | "g" => {
        closed = group.take() else panic("no group is open")
        if element == "pattern" {
          drawing.patterns[name] = closed
        } else if name == "row" {
          drawing.rows.push(closed)
        } else {
          drawing.legend = closed
        }
      }
      else => {}
    }
  }

  drawing
}
