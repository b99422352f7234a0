import ./texts { forest, forest_card, opening_lines, table_punches, worded_account, worded_ruling }

test "an accepted run shows the punch for each visit" {
  course = "sequence 31\nany-order 41 42\nbutterfly 100\nloop A 51"
  expect worded_ruling(course, "loops A\npunches 31 31 42 41 100 51 99 100") == """
    ACCEPTED

    visit  control  punch  requirement
        1       31      1  section 1, fixed order
        2       41      4  section 2, any order
        3       42      3  section 2, any order
        4      100      5  section 3, center, on arrival
        5       51      6  section 3, loop A
        6      100      8  section 3, center, after loop A

    Punches not counted: 2 (control 31), 7 (control 99)

    """
}

test "a blank card is rejected at the first control" {
  expect worded_ruling("sequence 31 32", "punches") == """
    REJECTED: no punch for visit 1, control 31 (section 1, fixed order)
    Control 31 was never punched.

    """
}

test "a missed return says why the center's other punches don't count" {
  expect worded_ruling("butterfly 100\nloop A 51", "loops A\npunches 100 100 51") == """
    REJECTED: no punch for visit 3, control 100 (section 1, center, after loop A)
    It had to come after punch 3, at control 51.
    Punch 1, at control 100, already counted for visit 1.
    Punch 2, at control 100, came too early.

    visit  control  punch  requirement
        1      100      1  section 1, center, on arrival
        2       51      3  section 1, loop A

    Punches not counted: 2 (control 100)

    """
}

test "a group's control only has to follow the section before it" {
  report = worded_ruling("sequence 31\nany-order 41 42", "punches 42 31 41")
  expect report.lines()[1] == "It had to come after punch 2, at control 31."
}

test "a control after a group has to follow the group's last punch" {
  report = worded_ruling("any-order 41 42\nsequence 31", "punches 42 31 41")
  expect report.lines()[1] == "It had to come after punch 3, at control 41."
}

test "a control that two groups list needs two punches" {
  report = worded_ruling("any-order 41 42\nany-order 41 43", "punches 41 42")
  expect report.lines()[2] == "Punch 1, at control 41, already counted for visit 1."
}

test "a loop's name can't send commands to the terminal" {
  report = worded_ruling("butterfly 100\nloop \u{1b}c 51", "loops \u{1b}c\npunches 100")
  expect report.lines()[0].ends_with("loop \u{fffd}c)")
}

test "an account names every missing visit, and has a row for each visit" {
  expect worded_account(forest, "loops B A\npunches 31 42 99 61 100 51 52 100") == """
    REJECTED: 2 of 9 visits missing
    Visit 2, control 41 (section 2, any order): never punched.
    Visit 4, control 100 (section 3, center, on arrival): no fresh punch.

    visit  control  punch  requirement
        1       31      1  section 1, fixed order
        2       41      -  section 2, any order
        3       42      2  section 2, any order
        4      100      -  section 3, center, on arrival
        5       61      4  section 3, loop B
        6      100      5  section 3, center, after loop B
        7       51      6  section 3, loop A
        8       52      7  section 3, loop A
        9      100      8  section 3, center, after loop A

    Punches not counted: 3 (control 99)

    """
}

test "an account blames a missed center, where the ruling blames the next loop" {
  run = "loops B A\npunches 31 41 42 100 100 61 51 52 100"
  report = worded_account(forest, run)
  expect opening_lines(report) == [
    "REJECTED: 1 of 9 visits missing",
    "Visit 6, control 100 (section 3, center, after loop B): no fresh punch.",
  ]
  expect table_punches(report) == "1 2 3 4 6 - 7 8 9"
  expect report.ends_with("\nPunches not counted: 5 (control 100)\n")
  expect worded_ruling(forest, run).starts_with("REJECTED: no punch for visit 7, control 51 ")
}

test "an account of an accepted run reads just as its ruling does" {
  run = "loops B A\n{forest_card}"
  expect worded_account(forest, run) == worded_ruling(forest, run)
}

test "an account lists the punches that were out of order, but not a double punch" {
  doubled = worded_account("sequence 31 32 33 34", "punches 31 33 33 32 34")
  expect opening_lines(doubled) == [
    "REJECTED: 1 of 4 visits missing",
    "Visit 3, control 33 (section 1, fixed order): out of order, at punch 2.",
  ]
  expect table_punches(doubled) == "1 4 - 5"
  expect doubled.ends_with("\nPunches not counted: 2 (control 33), 3 (control 33)\n")

  expect opening_lines(worded_account("sequence 31 32 33 34", "punches 34 31 34 32 33")) == [
    "REJECTED: 1 of 4 visits missing",
    "Visit 4, control 34 (section 1, fixed order): out of order, at punches 1, 3.",
  ]
}

test "an account of a blank card has every visit missing" {
  expect worded_account("sequence 31 32 33 34", "punches") == """
    REJECTED: 4 of 4 visits missing
    Visit 1, control 31 (section 1, fixed order): never punched.
    Visit 2, control 32 (section 1, fixed order): never punched.
    Visit 3, control 33 (section 1, fixed order): never punched.
    Visit 4, control 34 (section 1, fixed order): never punched.

    visit  control  punch  requirement
        1       31      -  section 1, fixed order
        2       32      -  section 1, fixed order
        3       33      -  section 1, fixed order
        4       34      -  section 1, fixed order

    """
  expect worded_account("sequence 31", "punches").starts_with("REJECTED: 1 of 1 visits missing\n")
}

test "an account gives up a group's late control, unless that's a tie" {
  course = "any-order 41 42 43\nsequence 31 32"
  late = worded_account(course, "punches 43 31 32 41")
  expect table_punches(late) == "- - 1 2 3"
  expect opening_lines(late)[1..] == [
    "Visit 1, control 41 (section 1, any order): out of order, at punch 4.",
    "Visit 2, control 42 (section 1, any order): never punched.",
  ]

  tied = worded_account(course, "punches 43 31 32 42 41")
  expect table_punches(tied) == "5 4 1 - -"
  expect opening_lines(tied)[1..] == [
    "Visit 4, control 31 (section 2, fixed order): out of order, at punch 2.",
    "Visit 5, control 32 (section 2, fixed order): out of order, at punch 3.",
  ]
}

test "an account says if the loops were run in another order, and still rejects the run" {
  swapped = worded_account(forest, "loops B A\npunches 31 41 42 100 51 52 100 61 100")
  expect opening_lines(swapped) == [
    "REJECTED: 2 of 9 visits missing",
    "Section 3: the card fits loops A B, but B A was assigned.",
    "Visit 5, control 61 (section 3, loop B): out of order, at punch 8.",
    "Visit 6, control 100 (section 3, center, after loop B): out of order, at punch 9.",
  ]
  expect table_punches(swapped) == "1 2 3 4 - - 5 6 7"

  incomplete = worded_account(forest, "loops B A\npunches 41 42 100 51 52 100 61 100")
  expect incomplete.starts_with("REJECTED: 3 of 9 visits missing\nVisit 1, ")
}

test "an account names each butterfly whose order would differ, and no other" {
  course = "butterfly 100\nloop A 51\nloop B 61\nbutterfly 200\nloop C 71\nloop D 81\nloop E 71"
  card = "punches 100 51 100 61 100 200 71 200 71 200 81 200"
  expect opening_lines(worded_account(course, "loops A B\nloops D E C\n{card}")) == [
    "REJECTED: 2 of 12 visits missing",
    "Section 2: the card fits loops E C D, but D E C was assigned.",
    "Visit 7, control 81 (section 2, loop D): out of order, at punch 11.",
    "Visit 11, control 71 (section 2, loop C): out of order, at punch 7.",
  ]
  expect opening_lines(worded_account(course, "loops B A\nloops D E C\n{card}"))[1..3] == [
    "Section 1: the card fits loops A B, but B A was assigned.",
    "Section 2: the card fits loops E C D, but D E C was assigned.",
  ]
}

test "six loops are tried in other orders, and seven aren't" {
  six = "butterfly 100\nloop A 51\nloop B 52\nloop C 53\nloop D 54\nloop E 55\nloop F 56"
  card = "punches 100 52 100 51 100 53 100 54 100 55 100 56 100"
  expect opening_lines(worded_account(six, "loops A B C D E F\n{card}"))[1]
    == "Section 1: the card fits loops B A C D E F, but A B C D E F was assigned."

  seven = worded_account("{six}\nloop G 57", "loops A B C D E F G\n{card} 57 100")
  expect opening_lines(seven)[..2]
    == ["REJECTED: 2 of 15 visits missing", "Section 1: other orders of its 7 loops weren't tried."]
}

test "each butterfly of more than six loops is named as untried, in the course's order" {
  var course = "sequence 31", run = "punches"
  for center, size in [8, 6, 7] {
    names = List.filled_by(size, i => "L{i}")
    course += "\nbutterfly {center}" + names.map(name => "\nloop {name} 51").join("")
    run += "\nloops {names.join(" ")}"
  }

  expect opening_lines(worded_account(course, run))[1..4] == [
    "Section 2: other orders of its 8 loops weren't tried.",
    "Section 4: other orders of its 7 loops weren't tried.",
    "Visit 1, control 31 (section 1, fixed order): never punched.",
  ]
}

test "a loop's name in an account can't send commands to the terminal" {
  course = "butterfly 100\nloop \u{1b}c 51\nloop B 61"
  report = worded_account(course, "loops B \u{1b}c\npunches 100 51 100 61 100")
  expect report.lines()[1]
    == "Section 1: the card fits loops \u{fffd}c B, but B \u{fffd}c was assigned."
  expect not report.contains("\u{1b}")
}
