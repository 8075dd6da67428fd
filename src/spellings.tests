// Compares the marks that names pick with a plain model. The model builds each name from its parts,
// so it knows which are one character without reading any text.
import ./axis { Point }
import ./diagram { Diagram, Mark, as_saved }
import ./words { Name }

// Parts that have the same `kind` count as one.
table Apostrophe | text: Str | kind: Int {
  straight       | "'"       | 1
  left           | "‘"       | 1
  right          | "’"       | 1
  backtick       | "`"       | 2
}

table Gap  | text: Str         | kind: Int {
  one      | " "               | 1
  two      | "  "              | 1
  no_break | "\u{a0}"          | 1
  mixed    | "\u{202f} \u{a0}" | 1
  missing  | ""                | 2
}

data Spelling { gap: Gap, apostrophe: Apostrophe, is_loud: Bool }

fn Spelling.name(self) -> Name {
  name = "Mary{@gap.text}O{@apostrophe.text}Hara"
  if @is_loud { " {name.upper_ascii()} " } else { name }
}

fn Spelling.character(self) -> (Int, Int) { (@gap.kind, @apostrophe.kind) }

// What told marks apart in a scene that was saved with doubled ones.
fn Spelling.parts(self) -> (Gap, Apostrophe) { (@gap, @apostrophe) }

// No two marks are ever at one place, so the axis is known by where it ends.
data Placed { spelling: Spelling, at: Point }

fn Placed.mark(self) -> Mark { Mark { name: @spelling.name(), at: @at } }

type Pick = mark(Int) | nobody | unclear

fn pick(marks: [Placed], typed: Spelling) -> Pick {
  alike = marks.count(each => each.spelling.character() == typed.character())
  found = marks.find_where(each => {
    if alike == 1 {
      each.spelling.character() == typed.character()
    } else {
      each.spelling.parts() == typed.parts()
    }
  })

  if found is some(index) { :mark(index) } else if alike == 0 { :nobody } else { :unclear }
}

type Step = place(Spelling) | remove(Spelling) | draw_axis(Spelling, Spelling)
type Steps = List<Step> where it.size <= 20
type Saved = List<Spelling> where it.size <= 6

fn is_accepted(edit drawn: Diagram, step: Step, at: Point) -> Bool {
  match step {
    :place(typed) => drawn.place_mark(Mark { name: typed.name(), at }) catch _ { return false }
    :remove(typed) => drawn.remove_mark(typed.name()) catch _ { return false }
    :draw_axis(from, to) => drawn.draw_axis(from.name(), to.name()) catch _ { return false }
  }

  true
}

test "however a name is spelled, it picks its character's mark, and never guesses between two" (
  saved: Saved,
  steps: Steps,
) {
  var marks = List<Placed>(), ends: (Point, Point)? = none
  for i, spelling in saved {
    if marks.any(each => each.spelling.parts() == spelling.parts()) { continue }
    marks.push(Placed { spelling, at: Point { x: i, y: -1 } })
  }

  var drawn = as_saved(marks.map(each => each.mark()))
  for i, step in steps {
    at = Point { x: i, y: 0 }
    expected = match step {
      :place(spelling) => match pick(marks, spelling) {
        :mark(index) => {
          was = copy marks[index].at
          ends =
            ends.map(((a, b)) => (if a == was { at } else { a }, if b == was { at } else { b }))
          marks[index] = Placed { spelling, at }
          true
        }
        :nobody => {
          marks.push(Placed { spelling, at })
          true
        }
        :unclear => false
      }
      :remove(spelling) => match pick(marks, spelling) {
        :mark(index) if ends?.0 != marks[index].at and ends?.1 != marks[index].at => {
          _ = marks.remove(index)
          true
        }
        else => false
      }
      :draw_axis(from, to) => match (pick(marks, from), pick(marks, to)) {
        (:mark(a), :mark(b)) if a != b => {
          ends = (marks[a].at, marks[b].at)
          true
        }
        else => false
      }
    }

    expect is_accepted(edit drawn, step, at) == expected
    expect drawn.marks.values() == marks.map(each => each.mark())
    expect drawn.axis().map(line => (line.from, line.to)) == ends
  }
}
