// Writes the names in a diagram beside their spots, and inside the picture.
import markup
import ./drawing { Pixel, width }

// Fonts differ, so this is only an allowance. These are all in pixels.
const letter_width = 8
const line_height = 14
const edge_gap = 4

const max_letters = (width - 2 * edge_gap) / letter_width

// `half_width` is how far it runs each way from `x`.
pub type Label { words: Text, spot: Pixel, is_above: Bool, x: Int, half_width: Int }

// It's centred on its spot, or as nearly as the picture's edges allow.
pub fn Label.new(names: [Text], spot: Pixel, is_above: Bool) -> Label {
  words = shortened(names)
  half_width = words.char_count() * letter_width / 2
  x = spot.x.clamp(edge_gap + half_width, width - edge_gap - half_width)
  Label { words, spot, is_above, x, half_width }
}

// As many of the names as fit across the picture, and a count of the rest. Any one name fits.
fn shortened(names: [Text]) -> Text {
  var words = names.join(", ")
  if words.char_count() <= max_letters { return words }

  for shown in 1..names.size {
    longer = "{names[..shown].join(", ")}, and {names.size - shown} more"
    if longer.char_count() > max_letters { break }
    words = longer
  }

  words
}

fn Label.y(self) -> Int {
  @spot.y + if @is_above { -15 } else { 24 }
}

fn Label.overlaps(self, other: Label) -> Bool {
  (@y() - other.y()).abs() < line_height and (@x - other.x).abs() < @half_width + other.half_width
}

fn is_clear(labels: [Label], index: Int) -> Bool {
  label = labels[index]
  not labels[..index].any(other => label.overlaps(other))
    and not labels[index + 1..].any(other => label.overlaps(other))
}

// Moving a label in from the edge may run it into another. It then goes on the other side of its
// spot, if that's clear.
pub fn draw(take labels: List<Label>) -> List<Html> {
  for i in 0..labels.size {
    if labels[i].x == labels[i].spot.x or is_clear(labels, i) { continue }
    labels[i].is_above = not labels[i].is_above
    if not is_clear(labels, i) { labels[i].is_above = not labels[i].is_above }
  }

  labels.map(label => label.svg())
}

fn Label.svg(self) -> Html { "<text class='label' x='{@x}' y='{@y()}'>{@words}</text>" }
