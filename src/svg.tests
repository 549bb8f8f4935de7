// Reads an SVG file strictly, and works out where each thing lands on the page. It uses nothing of
// the program's, and refuses what it doesn't know, since that might move or hide something.

pub data Box { left: F64, top: F64, right: F64, bottom: F64 }

pub fn Box.holds(self, inner: Box) -> Bool {
  @left <= inner.left and inner.right <= @right and @top <= inner.top and inner.bottom <= @bottom
}

pub fn Box.overlaps(self, other: Box) -> Bool {
  @left < other.right and other.left < @right and @top < other.bottom and other.top < @bottom
}

pub fn Box.middle(self) -> F64 { (@left + @right) / 2.0 }

pub data Point { x: F64, y: F64 }

pub data Element {
  tag: Text,
  attributes: Map<Text, Text> = Map(),
  text: Text = "",
  children: List<Element> = [],
  points: List<Point> = [],  // Its own corners on the page, without its children's.
}

pub fn Element.is_a(self, class: Str) -> Bool { @attributes.get("class") == class }

// Returns those of this element and its descendants that pass a test, in the order they're painted.
pub fn Element.all(self, is_wanted: fn(Element) -> Bool) -> List<Element> {
  var found: List<Element> = if is_wanted(self) { [self] } else { [] }
  for child in @children { found.append(child.all(is_wanted)) }
  found
}

pub fn Element.of_class(self, class: Str) -> List<Element> { @all(part => part.is_a(class)) }
pub fn Element.of_tag(self, tag: Str) -> List<Element> { @all(part => part.tag == tag) }
pub fn Element.lines(self) -> List<Text> { @of_tag("text").map(line => line.text) }

fn Element.all_points(self) -> List<Point> {
  @points + @children.flat_map(child => child.all_points())
}

pub fn Element.box(self) -> Box {
  points = @all_points()
  var box = Box { left: points[0].x, top: points[0].y, right: points[0].x, bottom: points[0].y }
  for point in points {
    (box.left, box.right) = (min(box.left, point.x), max(box.right, point.x))
    (box.top, box.bottom) = (min(box.top, point.y), max(box.bottom, point.y))
  }

  box
}

const known_attributes: List<Text> = [
  "class", "cx", "cy", "d", "fill", "font-family", "font-size", "font-weight", "height", "id",
  "offset", "opacity", "r", "rx", "stop-color", "stroke", "stroke-dasharray", "stroke-linecap",
  "stroke-linejoin", "stroke-width", "text-anchor", "transform", "viewBox", "width", "x", "x2",
  "xmlns", "y", "y2",
]

// The sheet asks for Arial. A Linux machine that has nothing like it falls back on DejaVu Sans.
pub type Font = arial | dejavu

// Panics unless the file is well-formed.
pub fn read(file: Str, font: Font = :arial) -> Element {
  var open: List<(Element, Frame)> = [(Element { tag: "" }, Frame {})]
  for piece in (file.strip_prefix("<") else panic("a tag comes first")).split('<') {
    (tag, some(text)) = piece.cut('>') else panic("a tag isn't closed: {piece}")
    if not tag.starts_with("/") {
      element = read_tag(tag.trim_suffix("/"))
      open.push((element, open[open.size - 1].1.moved(element.attributes.get("transform") else "")))
    }

    if tag.starts_with("/") or tag.ends_with("/") {
      var (element, frame) = open.pop() else panic("something is open")
      if tag.starts_with("/") and tag != "/{element.tag}" { panic("<{tag}> ends {element.tag}") }
      element.points = element.outline(font).map(point => frame.place(point))
      open[open.size - 1].0.children.push(element)
    }

    edit parent = open[open.size - 1].0
    if parent.tag is "text" | "title" {
      parent.text += unescaped(text)
    } else if not text.is_blank() {
      panic("these words wouldn't show: {text}")
    }
  }

  if open.size != 1 or open[0].0.children.size != 1 { panic("a file is one whole element") }
  open[0].0.children[0]
}

fn read_tag(source: Str) -> Element {
  (tag, rest) = source.cut(' ')
  var element = Element { tag }
  if rest is none { return element }
  for pair in "{rest else ""} ".split_text("\" ").filter(pair => pair != "") {
    (name, some(value)) = pair.cut_text("=\"") else panic("not an attribute: {pair}")
    if not known_attributes.has(name) or element.attributes.has(name) or value.has('"') {
      panic("a bad attribute: {pair}")
    }

    element.attributes[name] = unescaped(value)
  }

  element
}

fn unescaped(source: Str) -> Text {
  text = source.replace("&#39;", "'")
  if text.has('&') { panic("an unknown entity: {source}") }
  text
}

// Turns an element's own coordinates into the page's.
data Frame { origin: Point = Point { x: 0.0, y: 0.0 }, scale: F64 = 1.0 }

fn Frame.place(self, point: Point) -> Point {
  Point { x: @origin.x + @scale * point.x, y: @origin.y + @scale * point.y }
}

fn Frame.moved(self, transform: Str) -> Frame {
  var frame = self
  for step in transform.split(')').filter(step => step != "") {
    (name, arguments) = step.trim().cut('(')
    match (name, numbers(arguments else "")[..]) {
      ("translate", [x, y]) => frame.origin = frame.place(Point { x, y })
      ("scale", [factor]) => frame.scale *= factor
      else => panic("an unknown transform: {step}")
    }
  }

  frame
}

fn numbers(text: Str) -> List<F64> {
  text.words().map(word => word.to_float() else panic("not a number: {word}"))
}

// As in SVG, a number that's left out is 0.
pub fn Element.number(self, name: Str) -> F64 { numbers(@attributes.get(name) else "0")[0] }

fn Element.outline(self, font: Font) -> List<Point> {
  (x, y) = (@number("x") + @number("cx"), @number("y") + @number("cy"))
  match @tag[..] {
    "rect" => [Point { x, y }, Point { x: x + @number("width"), y: y + @number("height") }]
    "circle" => [-@number("r"), @number("r")].map(reach => Point { x: x + reach, y: y + reach })
    "path" => corners(@attributes["d"])
    "text" => @text_outline(font, x, y)
    "svg" | "g" | "title" | "defs" | "linearGradient" | "stop" => []
    else => panic("an unknown element: {@tag}")
  }
}

// Returns where each of a path's strokes ends, and leaves out how a curve bulges on the way.
fn corners(path: Str) -> List<Point> {
  var found = List<Point>(), pen = Point { x: 0.0, y: 0.0 }
  strokes = path.split_in(letters).list()[1..]
  for at, command in path.bytes.filter(byte => byte.is_letter()) {
    from = if command is 'a'..='z' { pen } else { Point { x: 0.0, y: 0.0 } }
    match (command.lower_ascii(), numbers(strokes[at])[..]) {
      ('h', [x]) => pen.x = from.x + x
      ('v', [y]) => pen.y = from.y + y
      ('m' | 'l', [x, y]) | ('q', [_, _, x, y]) | ('a', [_, _, _, _, _, x, y]) => pen = Point {
        x: from.x + x,
        y: from.y + y,
      }
      ('z', []) => continue
      else => panic("an unknown stroke in {path}")
    }

    found.push(pen)
  }

  found
}

const letters = ascii_set_where(c => c is 'a'..='z' | 'A'..='Z')

fn Element.text_outline(self, font: Font, x: F64, baseline: F64) -> List<Point> {
  size = @number("font-size")
  width = font.width(@text, size, is_bold: @attributes["font-weight"] == "bold")
  left = match @attributes["text-anchor"][..] {
    "start" => x
    "middle" => x - width / 2.0
    "end" => x - width
    else => panic("an unknown anchor")
  }

  // From the top of a capital to the foot of a g.
  [
    Point { x: left, y: baseline - 0.73 * size },
    Point { x: left + width, y: baseline + 0.21 * size },
  ]
}

pub fn Font.width(self, words: Str, size: F64, is_bold: Bool) -> F64 {
  widths = match self {
    :arial => if is_bold { arial_bold } else { arial_normal }
    :dejavu => if is_bold { dejavu_bold } else { dejavu_normal }
  }

  size / 1000.0 * F64(words.bytes.sum(letter => {
    widths.first_where(row => row.1.bytes.has(letter))?.0 else panic("an unknown letter: {words}")
  }))
}

// A font's true letter widths, in thousandths of its size.
type Widths = List<(Int, Text)>

const arial_normal: Widths = [
  (191, "'"),
  (222, "ijl"),
  (278, " !,.:Ift"),
  (333, "-r"),
  (500, "Jcksvxyz"),
  (556, "0123456789?Labdeghnopqu"),
  (611, "FTZ"),
  (667, "ABEKPSVXY"),
  (722, "CDHNRUw"),
  (778, "GOQ"),
  (833, "Mm"),
  (944, "W"),
]

const arial_bold: Widths = [
  (238, "'"),
  (278, " ,.Iijl"),
  (333, "!-:ft"),
  (389, "r"),
  (500, "z"),
  (556, "0123456789Jaceksvxy"),
  (611, "?FLTZbdghnopqu"),
  (667, "EPSVXY"),
  (722, "ABCDHKNRU"),
  (778, "GOQw"),
  (833, "M"),
  (889, "m"),
  (944, "W"),
]

const dejavu_normal: Widths = [
  (275, "'"),
  (278, "ijl"),
  (295, "IJ"),
  (318, " ,."),
  (337, ":"),
  (352, "f"),
  (361, "-"),
  (392, "t"),
  (401, "!"),
  (411, "r"),
  (521, "s"),
  (525, "z"),
  (531, "?"),
  (550, "c"),
  (557, "L"),
  (575, "F"),
  (579, "k"),
  (592, "vxy"),
  (603, "P"),
  (611, "TY"),
  (612, "o"),
  (613, "a"),
  (615, "e"),
  (632, "E"),
  (634, "hnu"),
  (635, "Sbdgpq"),
  (636, "0123456789"),
  (656, "K"),
  (684, "AV"),
  (685, "XZ"),
  (686, "B"),
  (695, "R"),
  (698, "C"),
  (732, "U"),
  (748, "N"),
  (752, "H"),
  (770, "D"),
  (775, "G"),
  (787, "OQ"),
  (818, "w"),
  (863, "M"),
  (974, "m"),
  (989, "W"),
]

const dejavu_bold: Widths = [
  (306, "'"),
  (343, "ijl"),
  (348, " "),
  (372, "IJ"),
  (380, ",."),
  (400, ":"),
  (415, "-"),
  (435, "f"),
  (456, "!"),
  (478, "t"),
  (493, "r"),
  (580, "?"),
  (582, "z"),
  (593, "c"),
  (595, "s"),
  (637, "L"),
  (645, "x"),
  (652, "vy"),
  (665, "k"),
  (675, "a"),
  (678, "e"),
  (682, "T"),
  (683, "EF"),
  (687, "o"),
  (696, "0123456789"),
  (712, "hnu"),
  (716, "bdgpq"),
  (720, "S"),
  (724, "Y"),
  (725, "Z"),
  (733, "P"),
  (734, "C"),
  (762, "B"),
  (770, "R"),
  (771, "X"),
  (774, "AV"),
  (775, "K"),
  (812, "U"),
  (821, "G"),
  (830, "D"),
  (837, "HN"),
  (850, "OQ"),
  (924, "w"),
  (995, "M"),
  (1042, "m"),
  (1103, "W"),
]

test "shapes are placed by the transforms around them" {
  moved = read(`<g transform="translate(10 20) scale(2)"><path d="M1 1h4L0 3Z"/></g>`)
  expect moved.box() == Box { left: 10.0, top: 22.0, right: 20.0, bottom: 26.0 }
}
