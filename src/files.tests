// Writes drawn races as files, in the layouts that people might use, for the other tests.

import random
import ./course { Section }
import ./route { Code, Control }
import ./spares { Spare }

// The words on one line of a file.
pub type Words = List<Text>

// `line_numbers` says where each line of words ended up, counting from 1.
pub data File { text: Text, line_numbers: List<Int> }

pub fn course_file(edit rng: random.Rng, sections: [Section], spare_units: [Spare] = []) -> Text {
  var lines = course_lines(sections)
  add_spare_lines(edit rng, edit lines, spare_units)
  lay_out(edit rng, lines).text
}

pub fn run_file(edit rng: random.Rng, loop_orders: [List<Text>], punches: [Code]) -> Text {
  lines = run_lines(edit rng, loop_orders, punches)
  lay_out(edit rng, lines).text
}

pub fn course_lines(sections: [Section]) -> List<Words> {
  var lines = List<Words>()
  for section in sections {
    match section {
      :sequence(controls) => lines.push(line_of(["sequence"], controls))
      :any_order(controls) => lines.push(line_of(["any-order"], controls))
      :butterfly(butterfly) => {
        lines.push(line_of(["butterfly"], [butterfly.center]))
        for each_loop in butterfly.loops {
          lines.push(line_of(["loop", each_loop.name], each_loop.controls))
        }
      }
    }
  }

  lines
}

// Puts a line for each spare anywhere among a course's lines.
pub fn add_spare_lines(edit rng: random.Rng, edit lines: List<Words>, spare_units: [Spare]) {
  for Spare { code, control } in spare_units {
    lines.insert(rng.below(lines.size + 1), ["spare", "{code}", "for", "{control}"])
  }
}

// Puts each order before or after the line of punches, and keeps the orders in turn.
pub fn run_lines(edit rng: random.Rng, loop_orders: [List<Text>], punches: [Code]) -> List<Words> {
  var lines: List<Words> = [line_of(["punches"], punches)]
  var next = 0
  for order in loop_orders {
    at = next + rng.below(lines.size - next + 1)
    lines.insert(at, line_of(["loops"], []) + order)
    next = at + 1
  }

  lines
}

fn line_of(opening: [Text], controls: [Control]) -> Words {
  opening + controls.map(control => "{control}")
}

// Adds spacing, blank lines, and comments that would mean something if they were read.
pub fn lay_out(edit rng: random.Rng, lines: [Words]) -> File {
  var file = File { text: one_of(edit rng, ["", "\u{feff}"]), line_numbers: [] }, number = 1
  for index, words in lines {
    while rng.below(3) == 0 {
      file.text.add(one_of(edit rng, comments + ["#31", "  #31 was taken in"]))
      end_line(edit rng, edit file.text)
      number += 1
    }

    file.text.add(one_of(edit rng, ["", "  ", "\t"]))
    file.text.add(words.join(one_of(edit rng, [" ", "   ", "\t"])) + one_of(edit rng, comments))
    if index < lines.size - 1 or rng.below(2) == 0 { end_line(edit rng, edit file.text) }
    file.line_numbers.push(number)
    number += 1
  }

  file
}

const line_ends: List<Text> = [
  "\n",
  "\r\n",
  "\r",
  "\u{b}",
  "\u{c}",
  "\u{85}",
  "\u{2028}",
  "\u{2029}",
]

// One file may mix its line endings, as it does when parts of it were pasted in.
fn end_line(edit rng: random.Rng, edit text: Text) {
  end = one_of(edit rng, line_ends)

  // An LF right after the last line's CR would join it, and not end a line of its own.
  if end == "\n" and text.ends_with("\r") { text.add(" ") }
  text.add(end)
}

// These may follow a line's words. One that begins as #31 does needs a line of its own.
const comments: List<Text> = [
  "",
  "",
  " ",
  "#",
  "# 31",
  "##31",
  " #see #31",
  " # sequence 32",
  "# punches 33 # 34",
  "\t# löops A",
]

pub fn one_of(edit rng: random.Rng, choices: [Text]) -> Text { choices[rng.below(choices.size)] }
