// Reads a finished SVG back as a viewer would, so that tests can look at what a learner would see.
// It shares no code or constant with the program, and refuses a line or a text too small to see.

// Every position is in pixels from the top left corner of the page.
pub data Point { x: F64, y: F64 }

pub data Area { left: F64, top: F64, right: F64, bottom: F64 }

pub fn Area.center(self) -> Point {
  Point { x: (@left + @right) / 2.0, y: (@top + @bottom) / 2.0 }
}

// Areas that only touch don't overlap.
pub fn Area.overlaps(self, other: Area) -> Bool {
  @left < other.right and other.left < @right and @top < other.bottom and other.top < @bottom
}

pub fn Area.holds(self, inner: Area) -> Bool {
  @left <= inner.left and inner.right <= @right and @top <= inner.top and inner.bottom <= @bottom
}

pub type Kind =
  // texts
  | title
  | spelling
  | form
  | gloss
  | translation
  | blank_number
  | marker
  | abbreviation
  | note
  // filled shapes
  | cell
  | bar
  | rule
  | blank
  | disc
  // paths
  | trunk
  | branch
  | stub

// One thing that's drawn.
pub data Mark {
  kind: Kind,
  color: Text,
  opacity: F64 = 1.0,
  area: Area,
  points: List<Point>,  // A text's anchor on its baseline, or all the points that shape a path.
  text: Text,
  group: Int,  // The marks of one row have the same group.
}

pub fn Mark.start(self) -> Point { @points[0] }
pub fn Mark.end(self) -> Point { @points[@points.size - 1] }

// A page, or some of its marks. They're in the order that they're drawn.
pub data Picture { width: F64, height: F64, marks: List<Mark> }

pub fn Picture.only(self, kind: Kind) -> List<Mark> { @marks.filter(mark => mark.kind == kind) }
pub fn Picture.texts(self, kind: Kind) -> List<Text> { @only(kind).map(mark => mark.text) }

pub fn Picture.top(self) -> F64 { @marks.map(mark => mark.area.top).sorted_by(y => y)[0] }
pub fn Picture.bottom(self) -> F64 { @marks.map(mark => mark.area.bottom).sorted_by(y => -y)[0] }

pub fn Picture.rows(self) -> List<Picture> {
  var groups = Set<Int>()
  for mark in @marks {
    if mark.kind is :form | :translation | :blank { groups.add(mark.group) }
  }

  groups.keys().map(group => Picture { ..self, marks: @marks.filter(mark => mark.group == group) })
}

// In a row, finds the part whose cell a path leads down from, or the word whose bar it leads up
// from.
pub fn Picture.origin(self, path: Mark) -> Text {
  Point { x, y } = path.start()
  for index, cell in @only(:cell) {
    if cell.area.bottom == y and cell.area.left < x < cell.area.right {
      return @texts(:form)[index]
    }
  }

  // The bars over one word are 2 pixels apart, and together they're centered on it.
  bars = @only(:bar).map(bar => bar.area).sorted_by(bar => bar.left)
  var first = bars.find_where(bar => bar.top == y and bar.left < x < bar.right)
    else panic("a path leads from nothing")
  var last = first
  while first > 0 and bars[first].left - bars[first - 1].right == 2.0 { first -= 1 }
  while last + 1 < bars.size and bars[last + 1].left - bars[last].right == 2.0 { last += 1 }
  center = ((bars[first].left + bars[last].right) / 2.0).floor()
  word = @only(:translation).first_where(label => label.start().x == center)
  (word else panic("a bar is over no word")).text
}

// A blank in a cell stands for a part if there's another line under it, and otherwise for a gloss.
fn Picture.tier_of(self, blank: Mark) -> Kind {
  cell = @only(:cell).first_where(it => it.area.holds(blank.area)) else return :translation
  is_upper = @marks.any(mark => cell.area.holds(mark.area) and mark.start().y > blank.start().y)
  if is_upper { :form } else { :gloss }
}

// Words are further apart than this.
fn are_joined(left: Mark, right: Mark) -> Bool {
  left.start().y == right.start().y and 0.0 <= right.area.left - left.area.right < 4.0
}

// Writes each answer in the blank with its number, such as "[2]". The blank, its number and the
// punctuation beside them become one text.
pub fn Picture.filled_in(self, answers: Map<Text, Text>) -> Picture {
  var marks = List<Mark>(), at = 0
  while at < @marks.size {
    mark = @marks[at]
    at += 1
    if mark.kind != :blank {
      marks.push(mark)
      continue
    }

    (kind, label) = (@tier_of(mark), @marks[at])
    at += 1
    var text = answers.get(label.text) else panic("there's no answer {label.text}")
    var area = Area { ..mark.area, right: label.area.right }
    if marks.last() is some(before) and before.kind == kind and are_joined(before, mark) {
      text = before.text + text
      area.left = before.area.left
      marks.truncate(marks.size - 1)
    }

    if @marks.get(at) is some(after) and after.kind == kind and are_joined(label, after) {
      text += after.text
      area.right = after.area.right
      at += 1
    }

    anchor = Point { x: area.center().x.floor(), y: mark.start().y }
    marks.push(Mark { ..mark, kind, area, points: [anchor], text })
  }

  Picture { ..self, marks }
}

fn find_attribute(tag: Str, name: Str) -> Str? {
  (_, after) = tag.cut_text(" {name}='")
  (try after).cut('\'').0
}

fn attribute(tag: Str, name: Str) -> Text {
  find_attribute(tag, name) else panic("no {name} in {tag}")
}

fn number(text: Str) -> F64 { text.to_float() else panic("{text} isn't a number") }
fn measure(tag: Str, name: Str) -> F64 { number(attribute(tag, name)) }

// What an element takes from the groups around it.
data Context { origin: Point, stroke: Text, group: Int }

fn Context.at(self, x: F64, y: F64) -> Point { Point { x: @origin.x + x, y: @origin.y + y } }

fn Context.enter(self, tag: Str, group: Int) -> Context {
  if find_attribute(tag, "transform") is some(transform) {
    offset = transform.trim_prefix("translate(").trim_suffix(")").words().map(word => number(word))
    return Context { ..self, origin: @at(offset[0], offset[1]), group }
  }

  expect attribute(tag, "fill") == "none" and measure(tag, "stroke-width") >= 1.0
  Context { ..self, stroke: attribute(tag, "stroke") }
}

fn class_of(tag: Str) -> Kind {
  Kind.from_name(attribute(tag, "class")) else panic("an unknown class in {tag}")
}

fn unescaped(text: Str) -> Text {
  text
    .replace("&quot;", `"`)
    .replace("&#39;", "'")
    .replace("&lt;", "<")
    .replace("&gt;", ">")
    .replace("&amp;", "&")
}

fn Context.read_text(self, tag: Str, text: Str) -> Mark {
  anchor = @at(measure(tag, "x"), measure(tag, "y"))
  width = measure(tag, "textLength")

  // Or a squeezed text's letters overlap.
  expect attribute(tag, "lengthAdjust") == "spacingAndGlyphs"
  left = anchor.x - match attribute(tag, "text-anchor") {
    "start" => 0.0
    "middle" => width / 2.0
    "end" => width
    else => panic("an unknown anchor in {tag}")
  }

  // This is the height of Helvetica, from the top of an Ñ to the bottom of a q.
  size = measure(tag, "font-size")
  expect size >= 11.0
  area = Area {
    left,
    top: anchor.y - 0.92 * size,
    right: left + width,
    bottom: anchor.y + 0.22 * size,
  }

  color = attribute(tag, "fill")
  Mark { kind: class_of(tag), color, area, points: [anchor], text, group: @group }
}

fn Context.outline(self, kind: Kind, color: Str, points: [Point]) -> Mark {
  xs = points.map(point => point.x).sorted_by(x => x)
  ys = points.map(point => point.y).sorted_by(y => y)
  area = Area { left: xs[0], top: ys[0], right: xs[xs.size - 1], bottom: ys[ys.size - 1] }
  Mark { kind, color, area, points, text: "", group: @group }
}

fn Context.read_rectangle(self, tag: Str) -> Mark {
  x = number(find_attribute(tag, "x") else "0")
  y = number(find_attribute(tag, "y") else "0")
  height = measure(tag, "height")
  var kind: Kind = if height == 1.0 { :rule } else if height == 2.0 { :bar } else { :cell }
  if find_attribute(tag, "class") is not none { kind = class_of(tag) }
  corners = [@at(x, y), @at(x + measure(tag, "width"), y + height)]
  opacity = number(find_attribute(tag, "fill-opacity") else "1")
  Mark { ..@outline(kind, attribute(tag, "fill"), corners), opacity }
}

fn Context.read_circle(self, tag: Str) -> Mark {
  (x, y, radius) = (measure(tag, "cx"), measure(tag, "cy"), measure(tag, "r"))
  corners = [@at(x - radius, y - radius), @at(x + radius, y + radius)]
  @outline(:disc, attribute(tag, "fill"), corners)
}

// A curve never leaves the area of the points that shape it.
fn Context.read_path(self, tag: Str) -> Mark {
  expect find_attribute(tag, "stroke-width") is none or measure(tag, "stroke-width") >= 1.0
  var points = List<Point>(), x = 0.0, is_y = false
  for word in attribute(tag, "d").words() {
    value = number(word.trim_prefix("M").trim_prefix("C").trim_prefix("V"))
    if is_y or word.starts_with("V") {
      points.push(@at(x, value))
      is_y = false
    } else {
      x = value
      is_y = true
    }
  }

  @outline(class_of(tag), find_attribute(tag, "stroke") else @stroke, points)
}

// Panics at any element that it doesn't know, so that nothing is drawn behind the tests' backs.
pub fn read(svg: Str) -> Picture {
  var picture = Picture { width: measure(svg, "width"), height: measure(svg, "height"), marks: [] }
  expect attribute(svg, "viewBox") == "0 0 {picture.width} {picture.height}"
  var contexts: List<Context> = [Context { origin: Point { x: 0.0, y: 0.0 }, stroke: "", group: 0 }]
  for index, element in svg.split('<').list()[1..] {
    (tag, content) = element.cut('>')
    context = contexts[contexts.size - 1]
    match tag.cut(' ').0 {
      "svg" | "/svg" | "/text" => {}
      "g" => contexts.push(context.enter(tag, index))
      "/g" => contexts.truncate(contexts.size - 1)
      "text" => picture.marks.push(context.read_text(tag, unescaped(content else "")))
      "rect" if picture.marks.is_empty() and attribute(tag, "width") == "100%" => {
        expect attribute(tag, "fill") == "white"
      }
      "rect" => picture.marks.push(context.read_rectangle(tag))
      "circle" => picture.marks.push(context.read_circle(tag))
      "path" => picture.marks.push(context.read_path(tag))
      else => panic("an unknown element, {tag}")
    }
  }

  expect contexts.size == 1 and svg.ends_with("</svg>\n")
  picture
}
