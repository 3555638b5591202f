fn steps_for(pairs: [(Fd, Fd)]) -> Text { make(Map.of_pairs(pairs)).steps().join(", ") }

test "a source is copied before it's overwritten" {
  expect steps_for([(1, 0), (2, 1)]) == "copy 1 to 2, copy 0 to 1, close 0, close 3 and up"
}

test "a swap goes through a spare number, which is then closed" {
  expect steps_for([(0, 0), (1, 2), (2, 1)])
    == "copy 1 to 3, copy 2 to 1, copy 3 to 2, close 3 and up"
}

test "the ends of the range are closed or kept like any other number" {
  expect steps_for([]) == "close 0 and up"
  expect steps_for([(layout.max_fd, 0)]) == "copy 0 to 2147483647, close 0 to 2147483646"
}

// Runs a plan on a table in which each descriptor starts as its own number.
fn carry_out(plan: Plan, table_size: Fd) -> Map<Fd, Fd> {
  var open = Map<Fd, Fd>()
  for fd in 0..table_size { open[fd] = fd }
  for move in plan.moves { open[move.to] = copy open[move.from] }
  open.retain((fd, _) => not plan.closes.any(span => span.first <= fd <= span.last))
  open
}

// Counts each cycle of two or more moves once, at its lowest number.
fn count_cycles(wanted: Map<Fd, Fd>) -> Int {
  wanted.count((start, source) => {
    var at = source
    for _ in 0..wanted.size {
      if at <= start { break }
      at = wanted.get(at) else break
    }

    at == start and source != start
  })
}

test "every layout of five numbers has a plan, with one extra move for each cycle" {
  for code in 0..7.pow(5) {
    var wanted = Map<Fd, Fd>()
    for number in 0..5 {
      digit = code / 7.pow(number) % 7
      if digit < 6 { wanted[number] = digit }
    }

    plan = make(wanted)
    expect carry_out(plan, 6) == wanted
    expect plan.moves.size
      == wanted.count((number, source) => number != source) + count_cycles(wanted)
  }
}

type Few = Int where 0 <= it < 16

test "a larger layout has a plan too" (pairs: List<(Few, Few)>) {
  var wanted = Map<Fd, Fd>()
  for (number, source) in pairs { wanted[number] = source }
  expect carry_out(make(wanted), 16) == wanted
}

test "a preview opens files around the inherited numbers" {
  expect preview(layout.parse(["0=read:in", "3=same:0", "4=inherit:3"])) == [
    "open 4 for 0,3=read:in",
    "copy 4 to 0",
    "copy 3 to 1",
    "copy 4 to 3",
    "copy 1 to 4",
    "close 1 to 2",
    "close 5 and up",
  ]
}
