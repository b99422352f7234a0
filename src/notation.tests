import random
import unicode
import ./files {
  Words, add_spare_lines, course_file, course_lines, lay_out, one_of, run_file, run_lines,
}
import ./races { random_controls, random_file_race, random_race, random_spares }

const sample_course = """
  # The long course
  sequence 31 32

  any-order 41 42  # in the park
  butterfly 100
    loop A 51 52
    loop north 61
  sequence 033
  """

test "a course with every kind of section" {
  text = each(sample_course, "\u{feff}" + sample_course.replace("\n", "\r\n").replace(" ", "\t"))
  loops: List<Loop> = [
    Loop { name: "A", controls: [51, 52] },
    Loop { name: "north", controls: [61] },
  ]
  expect read_course(text).sections == [
    :sequence([31, 32]),
    :any_order([41, 42]),
    :butterfly(Butterfly { center: 100, loops }),
    :sequence([33]),
  ]
}

test "a comment ends with its line, however lines are ended" {
  end = each("\n", "\r\n", "\r", "\u{2028}", "\u{2029}", "\u{85}", "\u{b}", "\u{c}")
  expect read_course("sequence 31 # start{end}sequence 32{end}").sections
    == [:sequence([31]), :sequence([32])]
  expect read_run("loops A # start{end}punches 32{end}")
    == Run { loop_orders: [["A"]], punches: [32] }
  expect read_run("punches 31 # start{end}punches 32{end}") fails ReadError.at_line(
    2,
    :second_punches,
  )
  expect read_run("# Ann{end}{end}punch 31") fails ReadError.at_line(3, :not_a_run_keyword("punch"))
}

// Asks Unicode's own tables: a line break is any white space that isn't a space or a tab.
fn is_line_break(char: Char) -> Bool {
  char.is_space() and char != '\t' and unicode.category(char) is not :space_separator
}

test "every line break in Unicode ends a comment, and no other character does" {
  var line_breaks = List<Text>(), comment_ends = List<Text>()
  for code in 0..=0x10ffff {
    char = Char.of(u32(code)) else continue
    if is_line_break(char) { line_breaks.push(code.hex(4)) }
    if read_run("punches 31 # note{char}loops A").loop_orders == [["A"]] {
      comment_ends.push(code.hex(4))
    }
  }

  expect comment_ends == line_breaks
}

fn course_error(text: Str) -> Text {
  _ = read_course(text) catch e { return e.text() }
  "no error"
}

fn run_error(text: Str) -> Text {
  _ = read_run(text) catch e { return e.text() }
  "no error"
}

test "a mistake in a course is reported with its line" {
  expect course_error("# nothing yet\n") == "the course has no controls"
  expect course_error("\nscore 31")
    == "line 2: expected sequence, any-order, butterfly, loop or spare, but found score"
  expect course_error("sequence 31,32")
    == "line 1: expected a control code, such as 31, but found 31,32"
  expect course_error("sequence 31\nany-order") == "line 2: the section has no controls"
  expect course_error(each("butterfly", "butterfly 100 101"))
    == "line 1: a butterfly needs exactly one center control"
  expect course_error("butterfly 100\nloop") == "line 2: a loop needs a name, and then its controls"
}

test "a loop belongs to the butterfly just above it" {
  expect course_error("loop A 51") == "line 1: a loop has to follow a butterfly or another loop"
  expect read_course("butterfly 100\nloop A 51\nsequence 31\nloop B 61") fails ReadError.at_line(
    4,
    :loop_outside_butterfly,
  )
}

test "a flaw in a butterfly is reported at the butterfly's line" {
  opening = "butterfly 90\nloop A 41\n\nbutterfly 100\n"
  expect course_error(opening) == "line 4: the butterfly has no loops"
  expect course_error(opening + "loop A") == "line 4: loop A has no controls"
  expect course_error(opening + "loop A 51\nloop A 52")
    == "line 4: the butterfly has two loops named A"
  expect course_error(opening + "loop A 51 100")
    == "line 4: loop A lists the center, which is already required after it"
}

test "a run has its loop orders and one line of punches" {
  expect read_run("# Ann\nloops B A\nloops 2 1\npunches 31 0 9223372036854775807")
    == Run { loop_orders: [["B", "A"], ["2", "1"]], punches: [31, 0, Int.max_value()] }
}

test "a blank card has to be written as one" {
  expect read_run("punches") == Run { loop_orders: [], punches: [] }
  expect read_run(each("", "loops A B")) fails ReadError.no_punches
}

test "a punch that can't be read is never skipped" {
  word = each("3l", "-31", "+31", "31.0", "9223372036854775808")
  expect read_run("punches 31 {word}") fails ReadError.at_line(1, :not_a_control(word))
  expect read_run("punches 31\n32 33") fails ReadError.at_line(2, :not_a_run_keyword("32"))
}

const varied_codes: List<Control> = [
  0,
  7,
  31,
  32,
  100,
  255,
  256,
  65_536,
  4_294_967_327,
  Int.max_value(),
]

test "a course is read back as it was written, in any layout" (seed: u64) {
  var rng = random.new(seed)
  race = random_file_race(edit rng, varied_codes, 8)
  expect read_course(course_file(edit rng, race.sections)).sections == race.sections
}

test "a course's spares are read back, wherever their lines stand" (seed: u64) {
  var rng = random.new(seed)
  race = random_file_race(edit rng, varied_codes, 8)
  spare_units = random_spares(edit rng, race)
  text = course_file(edit rng, race.sections, spare_units)
  expect read_course(text) == Course(race.sections, spare_units)
}

test "a flawed spare anywhere in a course is reported with its line" (seed: u64) {
  var rng = random.new(seed)
  race = random_file_race(edit rng)
  var lines = course_lines(race.sections)
  add_spare_lines(edit rng, edit lines, random_spares(edit rng, race))
  index = rng.below(lines.size + 1)
  lines.insert(index, ["spare", "177", "for", "77"])

  file = lay_out(edit rng, lines)
  number = file.line_numbers[index]
  expect read_course(file.text) fails ReadError.at_line(number, :flawed_spare(:unknown_control(77)))
}

test "a spare's line doesn't move the blame for a section's flaw, or begin a butterfly" {
  expect course_error("spare 131 for 31\nsequence 31\nspare 231 for 31\nany-order")
    == "line 4: the section has no controls"
  expect course_error("sequence 31\nspare 131 for 31\nloop A 51")
    == "line 3: a loop has to follow a butterfly or another loop"
}

test "a run is read back as it was written, in any layout" (seed: u64) {
  var rng = random.new(seed)
  loop_orders = random_race(edit rng, varied_codes, 8).loop_orders
  punches = random_controls(edit rng, varied_codes, rng.below(60))
  expect read_run(run_file(edit rng, loop_orders, punches)) == Run { loop_orders, punches }
}

test "a second punches line anywhere in a run is reported with its line" (seed: u64) {
  var rng = random.new(seed)
  var lines = List<Words>()
  for _ in 0..2 + rng.below(2) {
    punches = random_controls(edit rng, varied_codes, rng.below(4))
    lines += run_lines(edit rng, random_race(edit rng).loop_orders, punches)
  }

  rng.shuffle(edit lines)
  file = lay_out(edit rng, lines)
  cards = List.filled_by(lines.size, index => index).filter(index => lines[index][0] == "punches")
  number = file.line_numbers[cards[1]]
  expect read_run(file.text) fails ReadError.at_line(number, :second_punches)
}

// Misspells one keyword or control, and returns the index of its line and the new word.
fn misspell(edit rng: random.Rng, edit lines: List<Words>) -> (Int, Text) {
  index = rng.below(lines.size)
  edit words = lines[index]
  var at = rng.below(words.size)
  is_name = words[0] == "loops" or (words[0] == "loop" and at == 1)
  if is_name { at = 0 }

  mark = one_of(edit rng, ["x", ",", "-", "+", ".", "_", "\u{a0}"])
  words[at] = if rng.below(2) == 0 { mark + words[at] } else { words[at] + mark }
  (index, words[at])
}

test "a misspelled word anywhere in a course is reported with its line" (seed: u64) {
  var rng = random.new(seed)
  var lines = course_lines(random_file_race(edit rng, varied_codes, 8).sections)
  (index, word) = misspell(edit rng, edit lines)
  problem: Problem = if lines[index][0] == word {
    :not_a_course_keyword(word)
  } else {
    :not_a_control(word)
  }

  file = lay_out(edit rng, lines)
  number = file.line_numbers[index]
  expect read_course(file.text) fails ReadError.at_line(number, problem)
}

test "a misspelled word anywhere in a run is reported with its line" (seed: u64) {
  var rng = random.new(seed)
  loop_orders = random_race(edit rng).loop_orders
  punches = random_controls(edit rng, varied_codes, rng.below(60))
  var lines = run_lines(edit rng, loop_orders, punches)
  (index, word) = misspell(edit rng, edit lines)
  problem: Problem = if lines[index][0] == word {
    :not_a_run_keyword(word)
  } else {
    :not_a_control(word)
  }

  file = lay_out(edit rng, lines)
  number = file.line_numbers[index]
  expect read_run(file.text) fails ReadError.at_line(number, problem)
}

test "a flaw anywhere in a course is reported at its section's line" (seed: u64) {
  var rng = random.new(seed)
  earlier = course_lines(random_file_race(edit rng).sections)
  later = course_lines(random_file_race(edit rng).sections)
  flawed: List<Words> = each([["sequence"]], [["any-order"]], [["butterfly", "100"]])
  flaw: Flaw = if flawed[0][0] == "butterfly" { :no_loops } else { :no_controls }

  file = lay_out(edit rng, earlier + flawed + later)
  number = file.line_numbers[earlier.size]
  expect read_course(file.text) fails ReadError.at_line(number, :flawed(flaw))
}

test "a course with a line or a word out of place is refused, or else read word for word" (
  seed: u64,
) {
  var rng = random.new(seed)
  lines = course_lines(random_file_race(edit rng).sections)
  for index in 0..lines.size {
    var moved = copy lines
    line = moved.remove(index)
    moved.insert(rng.below(moved.size + 1), line)
    expect_no_word_lost(edit rng, moved)

    var longer = copy lines
    longer[index].push("35")
    expect_no_word_lost(edit rng, longer)
    expect_no_word_lost(edit rng, lines[..index] + lines[index + 1..])
    expect_no_word_lost(edit rng, lines[..index + 1] + lines[index..])
  }
}

fn expect_no_word_lost(edit rng: random.Rng, lines: [Words]) {
  parsed = read_course(lay_out(edit rng, lines).text) catch _ { return }
  expect course_lines(parsed.sections) == lines
}

const drop_the_mark = "drop the # from a control, or put a space after it for a comment"

// Writes each number in turn with a #, whatever it stands for, and with or without a space before.
fn expect_marked_numbers_refused(edit rng: random.Rng, lines: [Words], error_in: fn(Str) -> Text) {
  for index, words in lines {
    for at, word in words {
      if not word[0].is_digit() { continue }
      var marked = copy lines
      marked[index][at] = "#{word}"
      if rng.below(2) == 0 { marked[index][at - 1] += marked[index].remove(at) }

      file = lay_out(edit rng, marked)
      expect error_in(file.text) == "line {file.line_numbers[index]}: {drop_the_mark}"
    }
  }
}

test "a number that's written with # anywhere in a course is reported with its line" (seed: u64) {
  var rng = random.new(seed)
  race = random_file_race(edit rng, varied_codes)
  var lines = course_lines(race.sections)
  add_spare_lines(edit rng, edit lines, random_spares(edit rng, race))
  expect_marked_numbers_refused(edit rng, lines, course_error)
}

test "a number that's written with # anywhere in a run is reported with its line" (seed: u64) {
  var rng = random.new(seed)
  loop_orders = random_race(edit rng).loop_orders
  punches = random_controls(edit rng, varied_codes, rng.below(20))
  expect_marked_numbers_refused(edit rng, run_lines(edit rng, loop_orders, punches), run_error)
}

test "a comment may begin with any character but a digit" {
  var refused = ""
  for code in 0..=0x10ffff {
    char = Char.of(u32(code)) else continue
    if run_error("punches 31 #{char}") != "no error" { refused.push_char(char) }
  }

  expect refused == "0123456789"
}

test "a control with # is a line's first mistake, unless the line has no keyword" {
  expect course_error(each("sequence 3x #33", "loop A #51")) == "line 1: {drop_the_mark}"
  expect run_error("punches 31\npunches #32") == "line 2: {drop_the_mark}"
  expect read_run("punches 31\n32 #33") fails ReadError.at_line(2, :not_a_run_keyword("32"))
  expect read_course("score 31\nsequence #32") fails ReadError.at_line(
    1,
    :not_a_course_keyword("score"),
  )
}

fn needs_a_name(number: Int, name: Str) -> Text {
  "line {number}: a loop needs a name, and {name} looks like a control"
}

test "any loop that has lost its name is reported, unless it begins below 31" (seed: u64) {
  var rng = random.new(seed)
  lines = course_lines(random_file_race(edit rng, varied_codes, 8).sections)
  for index, words in lines {
    if words[0] != "loop" or words[2].to_int() is some(..=30) { continue }
    var unnamed = copy lines
    _ = unnamed[index].remove(1)
    file = lay_out(edit rng, unnamed)
    expect course_error(file.text) == needs_a_name(file.line_numbers[index], words[2])
  }
}

test "a number names a loop only up to 30, however it's written" {
  zeros = "0".repeat(each(0, 1, 40))
  for number in 0..300 {
    name = "{zeros}{number}"
    expect course_error("butterfly 100\nloop {name} 7")
      == if number <= 30 { Text("no error") } else { needs_a_name(2, name) }
  }

  too_large = zeros + each("9223372036854775808", "18446744073709551617", "9".repeat(100))
  expect course_error("butterfly 100\nloop {too_large} 7") == needs_a_name(2, too_large)
}

// How a refusal has to show a character. It's worked out digit by digit.
fn spelled(char: Char) -> Text {
  var code = Int(char), digits = ""
  if code < 128 { return "{char}" }
  while code > 0 or digits.size < 4 {
    digits = "{Char("0123456789ABCDEF"[code % 16])}{digits}"
    code /= 16
  }

  "<U+{digits}>"
}

test "a refusal shows each character of the word that it found, wherever that stood" (seed: u64) {
  var rng = random.new(seed)
  limits = [0x7f, 0x80, 0x100, 0x1000, 0x1_0000, 0x10_0000, 0x10_ffff]
  var word = "x", shown = "x"
  for limit in limits {
    for code in [limit, rng.below(limit)] {
      char = Char.of(u32(code)) else continue
      if char is ' ' | '\t' | '#' or is_line_break(char) { continue }
      word.push_char(char)
      shown.add(spelled(char))
    }
  }

  for opening in ["", "sequence", "any-order 31", "butterfly", "loop A", "spare 131 for"] {
    expect course_error("butterfly 100\n{opening} {word}").ends_with(", but found {shown}")
  }

  expect course_error("spare {word} for 31").ends_with(", but found {shown}")
  for opening in ["", "punches 31"] {
    expect run_error("{opening} {word}").ends_with(", but found {shown}")
  }
}
