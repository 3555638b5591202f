fn labels(declarations: Str, keeps_stdio: Bool = false) -> Text {
  words: List<Text> = declarations.words().map(word => "{word}")
  parse(words, keeps_stdio).openings.map(opening => opening.label()).join(" ")
}

test labels {
  ""                                  => ""
  "4=append:log 0=read:in"            => "0=read:in 4=append:log"
  "3=update:a=b:c"                    => "3=update:a=b:c"
  "1=inherit:2 2=inherit:1 0=inherit" => "0=inherit:0 1=inherit:2 2=inherit:1"
  "2147483647=read:in"                => "2147483647=read:in"
}

test "same shares an opening, in any order and through a chain" {
  expect labels("1=same:2 2=same:7 7=write:log 3=same:1") == "1,2,3,7=write:log"
  expect labels("1=inherit 5=inherit:1") == "1,5=inherit:1"
}

test "a file that's named twice is opened twice" {
  expect labels("3=read:in 4=read:in 5=same:4") == "3=read:in 4,5=read:in"
}

test "the standard streams are only added where they aren't declared" {
  expect labels("1=write:out 3=same:2", keeps_stdio: true)
    == "0=inherit:0 1=write:out 2,3=inherit:2"
}

// A plain version of `parse`. `kinds` has what follows each number's "=", or "" if it has none.
fn plain_openings(kinds: [Text]) -> List<Opening>? {
  var by_name = Map<Text, Opening>()
  for number, kind in kinds {
    if kind == "" { continue }
    var at = Int(number)
    for _ in kinds {
      if kinds[at].strip_prefix("same:") is some(other) { at = try other.to_int() }
    }

    (name, origin) = match kinds[at].cut(':') {
      ("read", some(path)) => ("opened for {at}", Origin.file(:read, path))
      ("inherit", some(from)) => ("inherited {from}", Origin.inherited(try from.to_int()))
      else => return none
    }

    by_name.get_or_insert(name, Opening { origin, numbers: [] }).numbers.push(number)
  }

  by_name.values()
}

test "every layout of four numbers is grouped or refused as the plain version says" {
  choices = ["", "read:a", "inherit:0", "inherit:1", "same:0", "same:1", "same:2", "same:3"]
  keeps_stdio = each(false, true)
  for code in 0..8.pow(4) {
    var kinds = List<Text>(), declarations = List<Text>()
    for number in 0..4 {
      kind = choices[code / 8.pow(number) % 8]
      if kind != "" { declarations.insert(0, "{number}={kind}") }
      kinds.push(
        if kind == "" and keeps_stdio and number < 3 { "inherit:{number}" } else { "{kind}" }
      )
    }

    if plain_openings(kinds) is some(openings) {
      expect parse(declarations, keeps_stdio).openings == openings
    } else {
      expect parse(declarations, keeps_stdio) fails Problem.shares_undeclared(_, _)
        | Problem.shares_in_circle(_)
    }
  }
}

test "a malformed declaration is refused" {
  text = each(
    "3",
    "=read:a",
    "-1=read:a",
    "+1=read:a",
    "2147483648=read:a",
    "3=read",
    "3=read:",
    "3=read:a\0b",
    "3=same",
    "3=same:x",
    "3=inherit:",
    "99999999999999999999=inherit",
  )
  expect labels(text) fails Problem.malformed(_)
}

test "a layout that contradicts itself is refused" {
  expect labels("3=open:a") fails Problem.unknown_kind(_)
  expect labels("3=read:a 03=read:a") fails Problem.declared_twice(3)
  expect labels("3=same:4 4=same:5") fails Problem.shares_undeclared(4, 5)
  expect labels("3=same:3") fails Problem.shares_in_circle(3)
  expect labels("0=same:1 1=same:2 2=same:1") fails Problem.shares_in_circle(1)
}

test "a layout file has comments, and its names may have spaces" {
  expect declarations_in("# Input\r\n  0=read:my #1 file \n\n3=same:0")
    == ["0=read:my #1 file", "3=same:0"]
}
