// Finds what's wrong with a section, by itself or after the one before it.

part of course

pub type Flaw =
  | no_controls
  | no_loops
  | empty_loop(name: Text)
  | duplicate_loop(name: Text)
  | center_in_loop(name: Text)
  | doubled_in_sequence(control: Control)
  | doubled_in_group(control: Control)
  | doubled_in_loop(name: Text, control: Control)
  | doubled_across_sections(control: Control)  // The section before this one ends where it begins.

Flaw is Shown {
  fn text(self) -> Text {
    match self {
      :no_controls => "the section has no controls"
      :no_loops => "the butterfly has no loops"
      :empty_loop(name) => "loop {name} has no controls"
      :duplicate_loop(name) => "the butterfly has two loops named {name}"
      :center_in_loop(name) => "loop {name} lists the center, which is already required after it"
      :doubled_in_sequence(control) => "the sequence lists control {control} twice in a row"
      :doubled_in_group(control) => "the group lists control {control} twice"
      :doubled_in_loop(name, control) => "loop {name} lists control {control} twice in a row"
      :doubled_across_sections(control) =>
        "the section begins at control {control}, where the one before it ends"
    }
  }
}

fn Section.flaw(self) -> Flaw? {
  match self {
    :sequence(controls) | :any_order(controls) if controls.is_empty() => :no_controls
    :sequence(controls) => :doubled_in_sequence(try first_doubled(controls))
    :any_order(controls) => :doubled_in_group(try first_repeated(controls))
    :butterfly(butterfly) => butterfly.flaw()
  }
}

// Returns the control at which this section begins, if `previous` ends there.
fn Section.clash_with(self, previous: Section) -> Control? {
  (first, _) = try @fixed_ends()
  (_, last) = try previous.fixed_ends()
  if first == last { first } else { none }
}

// Returns the section's first and last controls, if they're the same for every runner.
fn Section.fixed_ends(self) -> (Control, Control)? {
  match self {
    :sequence(controls) => (try controls.first(), try controls.last())
    :any_order([only]) => (only, only)
    :any_order(_) => none
    :butterfly(butterfly) => (butterfly.center, butterfly.center)
  }
}

// Returns the first control that's listed twice in a row.
fn first_doubled(controls: [Control]) -> Control? {
  for index in 1..controls.size {
    if controls[index] == controls[index - 1] { return controls[index] }
  }

  none
}

// Returns the first control that was already listed, however far back.
fn first_repeated(controls: [Control]) -> Control? {
  claim (result is none) == controls.all_distinct(control => control)

  var listed = Set<Control>()
  for index, control in controls {
    // `listed` holds the controls so far, and none of them has come twice.
    invariant controls[..index].all_distinct(earlier => earlier)
      and every i in 0..index { listed.has(controls[i]) }
      and every seen in listed {
        any i in 0..index { controls[i] == seen }
      }

    if listed.has(control) { return control }
    listed.add(control)
  }

  none
}

fn Butterfly.flaw(self) -> Flaw? {
  claim (result is none) == is_valid_butterfly(self)

  if @loops.is_empty() { return :no_loops }

  var names = Set<Text>()
  for index, Loop { name, controls } in @loops {
    // `names` holds the names so far, and none of them has come twice.
    invariant @loops[..index].all_distinct(earlier => earlier.name)
      and every i in 0..index { names.has(@loops[i].name) }
      and every seen in names {
        any i in 0..index { @loops[i].name == seen }
      }

    if names.has(name) { return :duplicate_loop(name) }
    if controls.is_empty() { return :empty_loop(name) }

    // Writing the center in a loop would ask for an extra punch, and disqualify every runner.
    if controls.has(@center) { return :center_in_loop(name) }
    if first_doubled(controls) is some(control) { return :doubled_in_loop(name, control) }
    names.add(name)
  }

  none
}
