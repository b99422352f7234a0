test "a course that's built in code rules as the same course does from text" {
  loops: List<Loop> = [Loop { name: "A", controls: [51, 52] }, Loop { name: "B", controls: [61] }]
  built =
    Course([:sequence([31]), :any_order([41, 42]), :butterfly(Butterfly { center: 100, loops })])
  parsed = read_course("sequence 31\nany-order 41 42\nbutterfly 100\nloop A 51 52\nloop B 61")
  run = read_run("loops B A\npunches 31 42 41 99 100 61 100 51 52 100")

  ruling = built.route(run.loop_orders).check(run.punches)
  expect ruling == parsed.route(run.loop_orders).check(run.punches)
  expect ruling.matches().map(met => met.punch) == [0, 2, 1, 4, 5, 6, 7, 8, 9]
  expect explain(ruling, run.punches).starts_with("ACCEPTED\n")
}
