// Reads courses and runs from text. Each line is a keyword and its values, and # starts a comment.

import unicode
import ./course { Butterfly, Course, CourseError, Flaw, Loop, Section, SpareFlaw }
import ./route { Code, Control }
import ./spares { Spare }

// One runner's assigned loop orders, and the punches from their card.
pub data Run { loop_orders: List<List<Text>>, punches: List<Code> }

// Lines are numbered from 1.
pub type ReadError = no_sections | no_punches | at_line(number: Int, problem: Problem)

pub type Problem =
  | not_a_course_keyword(Text)
  | not_a_run_keyword(Text)
  | not_a_control(Text)
  | control_in_comment
  | not_one_center
  | unnamed_loop
  | control_as_loop_name(Text)
  | loop_outside_butterfly
  | malformed_spare
  | flawed(Flaw)
  | flawed_spare(SpareFlaw)
  | second_punches

ReadError is Shown {
  fn text(self) -> Text {
    match self {
      :no_sections => CourseError.no_sections.text()
      :no_punches => "there's no punches line"
      :at_line(number, problem) => "line {number}: {problem}"
    }
  }
}

Problem is Shown {
  fn text(self) -> Text {
    match self {
      :not_a_course_keyword(word) =>
        "expected sequence, any-order, butterfly, loop or spare, but found {in_ascii(word)}"
      :not_a_run_keyword(word) => "expected loops or punches, but found {in_ascii(word)}"
      :not_a_control(word) => "expected a control code, such as 31, but found {in_ascii(word)}"
      :control_in_comment => "drop the # from a control, or put a space after it for a comment"
      :not_one_center => "a butterfly needs exactly one center control"
      :unnamed_loop => "a loop needs a name, and then its controls"
      :control_as_loop_name(name) => "a loop needs a name, and {name} looks like a control"
      :loop_outside_butterfly => "a loop has to follow a butterfly or another loop"
      :malformed_spare => "a spare needs its code and its control, as in spare 132 for 32"
      :flawed(flaw) => flaw.text()
      :flawed_spare(flaw) => flaw.text()
      :second_punches => "a run has only one punches line, and this is a second"
    }
  }
}

// Keywords and codes are ASCII, and another character may be invisible, or look like one of theirs.
fn in_ascii(word: Str) -> Text {
  var shown = ""
  for char in word.chars {
    code = Int(char)
    if code < 0x80 { shown.push_char(char) } else { shown.add("<U+{code.hex(4).upper_ascii()}>") }
  }

  shown
}

type CourseKeyword = section(SectionKind) | butterfly_loop | spare
type SectionKind = sequence | any_order | butterfly
type RunKeyword = loops | punches

table course_keyword(word: Str) -> CourseKeyword? {
  "sequence"  => :section(:sequence)
  "any-order" => :section(:any_order)
  "butterfly" => :section(:butterfly)
  "loop"      => :butterfly_loop
  "spare"     => :spare
  else        => none
}

table run_keyword(word: Str) -> RunKeyword? {
  "loops"   => :loops
  "punches" => :punches
  else      => none
}

pub fn read_course(text: Str) -> Course {
  var sections = List<Section>(), section_lines = List<Int>()
  var spare_units = List<Spare>(), spare_lines = List<Int>()
  for line in lines_of(text) {
    keyword = course_keyword(line.keyword) else fail line.error(:not_a_course_keyword(line.keyword))
    line.refuse_control_in_comment()
    match keyword {
      :section(kind) => {
        sections.push(line.section(kind))
        section_lines.push(line.number)
      }
      :butterfly_loop => add_loop(edit sections, line)
      :spare => {
        spare_units.push(line.spare())
        spare_lines.push(line.number)
      }
    }
  }

  Course(sections, spare_units) catch e {
    match e {
      :no_sections => fail ReadError.no_sections
      :flawed(section, flaw) => fail ReadError.at_line(section_lines[section], :flawed(flaw))
      :flawed_spare(spare, flaw) => fail ReadError.at_line(spare_lines[spare], :flawed_spare(flaw))
    }
  }
}

pub fn read_run(text: Str) -> Run {
  // A run is one card: the file has exactly one punches line, and the punches are that line's.
  claim if succeeds {
    lines_of(text).count(line => line.keyword == "punches") == 1 and every line in lines_of(text) {
      if line.keyword == "punches" { result.punches == line.controls(line.values) }
    }
  }

  // No line of it has a comment that begins as `#33` does, after its keyword and values.
  claim if succeeds {
    every line in lines_of(text) { not line.comment_begins_with_digit }
  }

  lines = lines_of(text)
  var loop_orders = List<List<Text>>(), card: List<Code>? = none
  for index, line in lines {
    // `card` has the punches of the only punches line so far, if there has been one.
    invariant lines[..index].count(earlier => earlier.keyword == "punches")
      == if card is none { 0 } else { 1 }
    invariant every earlier in lines[..index] {
      if earlier.keyword == "punches" { card == earlier.controls(earlier.values) }
    }

    keyword = run_keyword(line.keyword) else fail line.error(:not_a_run_keyword(line.keyword))
    line.refuse_control_in_comment()
    match keyword {
      :loops => loop_orders.push(line.values.map(name => Text(name)))
      :punches => {
        if card is not none { fail line.error(:second_punches) }
        card = line.controls(line.values)
      }
    }
  }

  // An empty file is likelier to be a failed download than a blank card.
  punches = card else fail ReadError.no_punches
  Run { loop_orders, punches }
}

// `values` are the words between the keyword and any comment.
type Line { number: Int, keyword: Str, values: List<Str>, comment_begins_with_digit: Bool }

// In `sequence 31 #32`, the 32 is likelier to be a control than a comment, and mustn't be lost.
// This is checked as soon as a line's keyword is known, since any other mistake in its values may
// only come of those that the comment hides, as in `butterfly #100`.
fn Line.refuse_control_in_comment(self) fails ReadError {
  if @comment_begins_with_digit { fail @error(:control_in_comment) }
}

// Leaves out comments and blank lines.
fn lines_of(text: Str) -> List<Line> {
  all_lines = text.lines().flat_map(line => unicode.split_where(line, is_other_line_break))

  var lines = List<Line>()
  for index, line in all_lines {
    (content, comment) = line.cut('#')
    words = content.words().list()
    keyword = words.first() else continue
    comment_begins_with_digit = comment?.get(0) is some('0'..='9')
    lines.push(Line { number: index + 1, keyword, values: words[1..], comment_begins_with_digit })
  }

  lines
}

// Unicode's line breaks, apart from the LF and CR LF that `lines` knows. If one of these didn't end
// a line, a comment would hide the lines that follow it.
fn is_other_line_break(char: Char) -> Bool {
  char is '\r' | '\u{b}' | '\u{c}' | '\u{85}' | '\u{2028}' | '\u{2029}'
}

fn Line.section(self, kind: SectionKind) -> Section {
  match kind {
    :sequence => :sequence(@controls(@values))
    :any_order => :any_order(@controls(@values))
    :butterfly => {
      [center] = @controls(@values) else fail @error(:not_one_center)
      :butterfly(Butterfly { center, loops: [] })
    }
  }
}

fn add_loop(edit sections: List<Section>, line: Line) {
  if edit sections.last() is some(:butterfly(butterfly)) {
    name = line.values.first() else fail line.error(:unnamed_loop)
    if looks_like_control(name) { fail line.error(:control_as_loop_name(name)) }
    butterfly.loops.push(Loop { name, controls: line.controls(line.values[1..]) })
  } else {
    fail line.error(:loop_outside_butterfly)
  }
}

// Real control codes start at 31. A number that's too large for a code is no name either.
fn looks_like_control(name: Str) -> Bool { name.parse_size_clamped() is some(31..) }

fn Line.spare(self) -> Spare {
  [code, "for", control] = @values else fail @error(:malformed_spare)
  Spare { code: @control(code), control: @control(control) }
}

fn Line.controls(self, words: [Str]) -> List<Control> { words.map(word => @control(word)) }

fn Line.control(self, word: Str) -> Control {
  parse_control(word) else fail @error(:not_a_control(word))
}

fn Line.error(self, take problem: Problem) -> ReadError { :at_line(@number, problem) }

fn parse_control(word: Str) -> Control? { Control.of(try word.parse_digits(10)) }
