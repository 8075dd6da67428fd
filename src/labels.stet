// Writes the names in a diagram beside their spots, and inside the picture.
import markup
import ./canvas { Pixel, width }

// Fonts differ, so this is only an allowance. These are all in pixels.
const letter_width = 8
const line_height = 14
const edge_gap = 4

const max_letters = (width - 2 * edge_gap) / letter_width

// How far a label's baseline is from its spot. Letters stand on the baseline, so the one below has
// further to go to clear the mark or the camera.
const baseline_above = 15
const baseline_below = 24

// The names or slates at each spot, which share a label.
pub type Spots = Map<Pixel, List<Text>>

// A label for each spot, on the side of it that's asked for. But moving one in from the edge may
// run it into another, and it then goes on the other side, if that's clear.
pub fn draw(above: Spots, below: Spots) -> List<Html> {
  var labels = above.map((spot, names) => Label(names, spot, is_above: true))
  for spot, names in below { labels.push(Label(names, spot, is_above: false)) }

  for i in 0..labels.size {
    if labels[i].is_centred() or labels[i].is_clear_of(labels, i) { continue }
    flipped = Label { ..labels[i], is_above: not labels[i].is_above }
    if flipped.is_clear_of(labels, i) { labels[i] = flipped }
  }

  labels.map(label => label.svg())
}

// `half_width` is how far it runs each way from `x`.
type Label { words: Text, spot: Pixel, is_above: Bool, x: Int, half_width: Int }

// It's centred on its spot, or as nearly as the picture's edges allow.
fn Label.new(names: [Text], spot: Pixel, is_above: Bool) -> Label {
  words = shortened(names)
  half_width = words.char_count() * letter_width / 2
  x = spot.x.clamp(edge_gap + half_width, width - edge_gap - half_width)
  Label { words, spot, is_above, x, half_width }
}

// As many of the names as fit across the picture, and a count of the rest. Any one name fits.
fn shortened(names: [Text]) -> Text {
  var words = names.join(", ")
  if words.char_count() <= max_letters { return words }

  for shown in 1..names.size {
    longer = "{names[..shown].join(", ")}, and {names.size - shown} more"
    if longer.char_count() > max_letters { break }
    words = longer
  }

  words
}

fn Label.is_centred(self) -> Bool { @x == @spot.x }

fn Label.y(self) -> Int {
  if @is_above { @spot.y - baseline_above } else { @spot.y + baseline_below }
}

fn Label.overlaps(self, other: Label) -> Bool {
  (@y() - other.y()).abs() < line_height and (@x - other.x).abs() < @half_width + other.half_width
}

// Whether it overlaps none of the labels, apart from the one at its own index.
fn Label.is_clear_of(self, labels: [Label], own_index: Int) -> Bool {
  not labels[..own_index].any(other => @overlaps(other))
    and not labels[own_index + 1..].any(other => @overlaps(other))
}

fn Label.svg(self) -> Html { "<text class='label' x='{@x}' y='{@y()}'>{@words}</text>" }
