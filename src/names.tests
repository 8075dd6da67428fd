// Compares the marks that names pick with a plain model. The model builds each name from its parts,
// so it knows which are one character without reading any text.
import ./axis { Point }
import ./diagram { Diagram, Mark, as_saved }
import ./words { Name }

// Parts that have the same `kind` count as one.
table Apostrophe | text: Str | kind: Int {
  straight       | "'"       | 1
  left           | "‘"       | 1
  right          | "’"       | 1
  backtick       | "`"       | 2
}

table Gap  | text: Str         | kind: Int {
  one      | " "               | 1
  two      | "  "              | 1
  no_break | "\u{a0}"          | 1
  mixed    | "\u{202f} \u{a0}" | 1
  missing  | ""                | 2
}

table Vowel | text: Str | kind: Int {
  plain     | "i"       | 1
  dotless   | "ı"       | 1
  dotted    | "İ"       | 1
  two_dots  | "ï"       | 2
}

data Spelling { vowel: Vowel, gap: Gap, apostrophe: Apostrophe, is_loud: Bool }

fn Spelling.name(self) -> Name {
  name = "Mar{@vowel.text}{@gap.text}O{@apostrophe.text}Hara"
  if @is_loud { " {name.upper_ascii()} " } else { name }
}

fn Spelling.character(self) -> (Int, Int, Int) { (@vowel.kind, @gap.kind, @apostrophe.kind) }

// Who it was taken for while the Turkish letters still counted.
fn Spelling.old_character(self) -> (Vowel, Int, Int) { (@vowel, @gap.kind, @apostrophe.kind) }

// What told marks apart while apostrophes and spaces counted too.
fn Spelling.parts(self) -> (Vowel, Gap, Apostrophe) { (@vowel, @gap, @apostrophe) }

// No two marks are ever at one place, so the axis is known by where it ends.
data Placed { spelling: Spelling, at: Point }

fn Placed.mark(self) -> Mark { Mark { name: @spelling.name(), at: @at } }

type Pick = mark(Int) | nobody | unclear

fn pick(marks: [Placed], typed: Spelling) -> Pick {
  alike = marks.count(each => each.spelling.character() == typed.character())
  once_alike = marks.count(each => each.spelling.old_character() == typed.old_character())
  found = marks.find_where(each => {
    if alike == 1 {
      each.spelling.character() == typed.character()
    } else if once_alike == 1 {
      each.spelling.old_character() == typed.old_character()
    } else {
      each.spelling.parts() == typed.parts()
    }
  })

  if found is some(index) { :mark(index) } else if alike == 0 { :nobody } else { :unclear }
}

type Step = place(Spelling) | remove(Spelling) | draw_axis(Spelling, Spelling)
type Steps = List<Step> where it.size <= 20
type Saved = List<Spelling> where it.size <= 6

fn is_accepted(edit drawn: Diagram, step: Step, at: Point) -> Bool {
  match step {
    :place(typed) => drawn.place_mark(Mark { name: typed.name(), at }) catch _ { return false }
    :remove(typed) => drawn.remove_mark(typed.name()) catch _ { return false }
    :draw_axis(from, to) => drawn.draw_axis(from.name(), to.name()) catch _ { return false }
  }

  true
}

test "however a name is spelled, it picks its character's mark, and never guesses between two" (
  saved: Saved,
  steps: Steps,
) {
  var marks = List<Placed>(), ends: (Point, Point)? = none
  for i, spelling in saved {
    if marks.any(each => each.spelling.parts() == spelling.parts()) { continue }
    marks.push(Placed { spelling, at: Point { x: i, y: -1 } })
  }

  var drawn = as_saved(marks.map(each => each.mark()))
  for i, step in steps {
    at = Point { x: i, y: 0 }
    expected = match step {
      :place(spelling) => match pick(marks, spelling) {
        :mark(index) => {
          was = copy marks[index].at
          ends =
            ends.map(((a, b)) => (if a == was { at } else { a }, if b == was { at } else { b }))
          marks[index] = Placed { spelling, at }
          true
        }
        :nobody => {
          marks.push(Placed { spelling, at })
          true
        }
        :unclear => false
      }
      :remove(spelling) => match pick(marks, spelling) {
        :mark(index) if ends?.0 != marks[index].at and ends?.1 != marks[index].at => {
          _ = marks.remove(index)
          true
        }
        else => false
      }
      :draw_axis(from, to) => match (pick(marks, from), pick(marks, to)) {
        (:mark(a), :mark(b)) if a != b => {
          ends = (marks[a].at, marks[b].at)
          true
        }
        else => false
      }
    }

    expect is_accepted(edit drawn, step, at) == expected
    expect drawn.marks.values() == marks.map(each => each.mark())
    expect drawn.line_after(0).map(line => (line.from.at, line.to.at)) == ends
  }
}

// The ways to write one letter, in either case, by Unicode's rules or by Turkish ones.
table Letter | forms: Str {
  i          | "i I İ ı"
  z          | "z Z"
  s          | "s S"
  sigma      | "σ Σ ς"
  de         | "д Д"
}

table Accent | text: Str {
  bare       | ""
  two_dots   | "\u{308}"
  circumflex | "\u{302}"
  cedilla    | "\u{327}"
  dot_below  | "\u{323}"
}

// A letter of a name, and the forms that it's typed in on two occasions.
data Typed { letter: Letter, accent: Accent, first: u8, second: u8 }
type Word = List<Typed> where 1 <= it.size <= 6

fn Typed.written(self, form: u8) -> Text {
  forms = @letter.forms.words().list()
  text = "{forms[Int(form) % forms.size]}{@accent.text}"
  if Int(form) / forms.size % 2 == 0 { unicode.nfc(text) } else { unicode.nfd(text) }
}

fn is_one_character(first: Name, second: Name) -> Bool {
  var drawn = Diagram()
  for name in [first, second] { drawn.place_mark(Mark { name, at: Point { x: 0, y: 0 } }) }
  drawn.marks.size == 1
}

test "two names are one character just when they have the same letters and accents" (
  word: Word,
  letter: Letter,
  accent: Accent,
) {
  first = word.map(each => each.written(each.first)).join("")
  expect is_one_character(first, word.map(each => each.written(each.second)).join(""))

  var changed = copy word
  changed[0] = Typed { ..word[0], letter, accent }
  expect is_one_character(first, changed.map(each => each.written(each.second)).join(""))
    == (changed == word)
}

test "every letter that has a case is the same character in its other cases" {
  for code in u32(0x41)..0x1f000 {
    letter = Char.of(code) else continue
    if not unicode.is_lower(letter) and not unicode.is_upper(letter) { continue }
    name = "a{letter}"
    for other in [unicode.upper(name), unicode.lower(name), unicode.lower_simple(name)] {
      expect (name, other, is_one_character(name, other)) == (name, other, true)
    }
  }
}
