// Reads an SVG file back for the other tests, with each element at its place on the page.

// `text` leaves out its children's, and `origin` is where the transforms have moved it. It's
// painted `order`th, and the elements after that and before `end` are inside it.
pub data Element {
  name: Text,
  attributes: Map<Text, Text>,
  text: Text,
  origin: (Int, Int),
  order: Int,
  end: Int,
}

pub data Page { elements: List<Element> }

pub fn Page.of(svg: Str) -> Page {
  var elements = List<Element>(), open = List<Int>()
  for piece in svg.split('<').list()[1..] {
    (tag, some(escaped)) = piece.cut('>') else panic("a tag is closed")
    text = escaped.replace("&#39;", "'")
    if tag.starts_with("/") {
      closed = open.pop() else panic("the tags balance")
      elements[closed].end = elements.size
      if open.last() is some(parent) { elements[parent].text.add(text) }
      continue
    }

    attributes = read_attributes(tag)
    (x, y) = open.last().map(parent => elements[parent].origin) else (0, 0)
    (dx, dy) = read_move(attributes.get("transform") else "translate(0 0)")
    order = elements.size
    elements.push(Element {
      name: tag.cut(' ').0,
      attributes,
      text,
      origin: (x + dx, y + dy),
      order,
      end: order + 1,
    })

    if not tag.ends_with("/") { open.push(order) }
  }

  Page { elements }
}

fn read_attributes(tag: Str) -> Map<Text, Text> {
  parts = (tag.cut(' ').1 else "").split('\'').list()
  var attributes = Map<Text, Text>()
  for at in 1..parts.size by 2 {
    attributes[parts[at - 1].trim().trim_suffix("=")] = parts[at]
  }

  attributes
}

// A scale may follow the move, but it only shrinks a mark around its center.
fn read_move(transform: Str) -> (Int, Int) {
  rest = transform.strip_prefix("translate(") else panic("a transform begins with a move")
  [x, y] = read_numbers(rest.cut(')').0) else { panic("a move has two numbers") }
  (x, y)
}

pub fn read_numbers(text: Str) -> List<Int> {
  text.words().map(word => word.to_int() else panic("it has only numbers"))
}

pub fn Page.with_class(self, class: Str) -> List<Element> {
  @elements.filter(element => element.has_class(class))
}

pub fn Page.named(self, name: Str) -> List<Element> {
  @elements.filter(element => element.name == name)
}

pub fn Page.inside(self, outer: Element) -> Page {
  first = @elements[0].order
  Page { elements: @elements[outer.order + 1 - first..outer.end - first] }
}

// Returns what the style sheet's rule for exactly this selector sets, or nothing if there's none.
pub fn Page.rule(self, selector: Str) -> Map<Text, Text> {
  var settings = Map<Text, Text>()
  for line in @named("style").flat_map(sheet => sheet.text.lines().map(line => "{line}")) {
    body = line.strip_prefix("{selector} \{") else continue
    for setting in body.trim_suffix("}").split(';') {
      (name, some(value)) = setting.cut(':') else panic("a setting has a value")
      settings[name.trim()] = value.trim()
    }
  }

  settings
}

pub fn Element.has_class(self, class: Str) -> Bool {
  @attributes.get("class") is some(classes) and classes.words().has(class)
}

// As in SVG, a number that's left out is 0.
pub fn Element.number(self, attribute: Str) -> Int {
  read_numbers(@attributes.get(attribute) else "0")[0]
}

pub fn Element.x(self) -> Int {
  @origin.0 + @number(if @name == "circle" { "cx" } else { "x" })
}

pub fn Element.y(self) -> Int {
  @origin.1 + @number(if @name == "circle" { "cy" } else { "y" })
}

// Says whether a rectangle holds the point.
pub fn Element.covers(self, x: Int, y: Int) -> Bool {
  @x() <= x <= @x() + @number("width") and @y() <= y <= @y() + @number("height")
}

// Returns the left end, the right end and the y of a path such as "M96 74H208".
pub fn Element.level_line(self) -> (Int, Int, Int) {
  [left, y, right] = read_numbers(@attributes["d"].trim_prefix("M").replace("H", " ")) else {
    panic("the path is a level line")
  }

  (@origin.0 + left, @origin.0 + right, @origin.1 + y)
}

test "an element is moved by the groups that it's inside, and by no other" {
  page = Page.of(
    "<g transform='translate(1 2)'><g transform='translate(10 20)'><text class='a b' x='100'>hi</text></g><rect y='5'/></g>"
  )
  text = page.with_class("b")[0]
  expect (text.x(), text.y()) == (111, 22) and text.text == "hi"
  expect page.named("rect")[0].y() == 7
  expect page.inside(page.elements[1]).elements == [text]
}
