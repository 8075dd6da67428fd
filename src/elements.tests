// Reads HTML or SVG into a tree, so that a test can look at what a page shows.
import html

// A run of text is an element with no name.
pub data Element {
  name: Text = "",
  attributes: List<(Text, Text)> = [],
  children: List<Element> = [],
  words: Text = "",
}

// The server closes every element that it opens, so this fails the test if one is left open.
pub fn parse(source: Str) -> Element {
  var open: List<Element> = [Element { name: "document" }]
  for token in html.tokens(source) {
    finished = match token {
      :start(tag) => {
        element = Element { name: tag.name, attributes: tag.attributes }
        if not html.is_void(tag.name) and not (tag.foreign and tag.is_self_closing) {
          open.push(element)
          continue
        }

        element
      }
      :end(name) => {
        expect open[open.size - 1].name == name
        open.remove(open.size - 1)
      }
      :text(words) => Element { words }
      :comment(_) => continue
    }

    open[open.size - 1].children.push(finished)
  }

  only(open)
}

pub fn only(elements: [Element]) -> Element {
  expect elements.size == 1
  elements[0]
}

pub fn Element.get(self, attribute: Str) -> Text? {
  @attributes.first_where(pair => pair.0 == attribute)?.1
}

pub fn Element.has(self, attribute: Str) -> Bool { @get(attribute) is not none }

// Everything inside this element that fits a selector such as "form", "#live" or "line.jump".
// Nothing is found inside a hidden element.
pub fn Element.all(self, selector: Str) -> List<Element> {
  var found = List<Element>()
  for child in @children {
    if child.fits(selector) { found.push(child) }
    if not child.has("hidden") { found.append(child.all(selector)) }
  }

  found
}

fn Element.fits(self, selector: Str) -> Bool {
  if selector.strip_prefix("#") is some(id) { return @get("id") == id }
  (name, class) = selector.cut('.')
  @name == name and (class is none or @get("class") == class)
}

pub fn Element.one(self, selector: Str) -> Element { only(@all(selector)) }

pub fn Element.texts(self, selector: Str) -> List<Text> { @all(selector).map(each => each.text()) }

// What someone reads in this element, leaving out a menu's choices.
pub fn Element.text(self) -> Text { @raw_text().words().list().join(" ") }

fn Element.raw_text(self) -> Text {
  if @name == "select" or @has("hidden") { return "" }
  @words + @children.map(child => child.raw_text()).join("")
}

test "elements are found by name, class and id, unless they're hidden" {
  page = parse(`<p id="a">x &amp; <b class="c">y</b><br><b>z</b></p><p hidden><b>w</b></p>`)
  expect page.one("#a").text() == "x & yz"
  expect page.texts("b") == ["y", "z"] and page.texts("b.c") == ["y"]
}
