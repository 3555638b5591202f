// The layout that an operator declares: which numbers the command gets, and where each leads.

pub const max_fd = 0x7fff_ffff  // A descriptor's number is a C int.

pub type Fd = Int where 0 <= it <= max_fd

pub table Access | can_read: Bool | can_write: Bool {
  read           | true           | false
  write          | false          | true
  append         | false          | true
  read_write     | true           | true
  neither        | false          | false
}

// The ways to use a file, and the word that declares each. An input has to exist already.
pub table Mode | word: Str     | access: Access | is_input: Bool | truncates: Bool {
  read         | "read"        | :read          | true           | false
  write        | "write"       | :write         | false          | true
  append       | "append"      | :append        | false          | false
  update       | "update"      | :read_write    | true           | false
  feed         | "feed"        | :read          | true           | false
  capture      | "capture"     | :write         | false          | true
  lock         | "lock"        | :read          | false          | false
  shared_lock  | "shared-lock" | :read          | false          | false
}

// Where an opening comes from: a file, or one of the launcher's own descriptors.
pub type Origin = file(Mode, Text) | inherited(Fd)

// One opening of a file. Its numbers share a position, and those of other openings don't.
pub data Opening { origin: Origin, numbers: List<Fd> }

pub type Layout { pub readonly openings: List<Opening> }
  claim have_own_numbers(@openings)

// Whether each opening has a number, and no number belongs to two of them.
pub spec fn have_own_numbers(openings: [Opening]) -> Bool {
  every at, opening in openings {
    opening.numbers.size > 0 and every other_at, other in openings {
      every number in opening.numbers { other_at == at or not other.numbers.has(number) }
    }
  }
}

pub type Problem =
  | malformed(Text)
  | unknown_kind(Text)
  | declared_twice(Fd)
  | shares_undeclared(Fd, Fd)
  | shares_in_circle(Fd)

type Source = own(Origin) | same(Fd)

// The declaration that opens something, at the end of a chain of `same`.
data Owner { number: Fd, origin: Origin }

// Reads declarations such as "3=read:in.txt", whose order doesn't matter. With `keeps_stdio`, any
// of 0, 1 and 2 that isn't declared is inherited.
pub fn parse(declarations: [Text], keeps_stdio: Bool = false) -> Layout {
  // Every declaration is carried out.
  claim if succeeds {
    every text in declarations {
      meaning(text) is some((number, source)) and any opening in result.openings {
        opening.numbers.has(number) and leads_to(source, opening)
      }
    }
  }

  // The only other numbers are the standard ones, if they were asked for, and each is inherited.
  claim if succeeds {
    every opening in result.openings {
      every number in opening.numbers {
        is_declared(number, declarations)
          or (keeps_stdio and number <= 2 and opening.origin == :inherited(number))
      }
    }
  }

  claim if succeeds and keeps_stdio {
    every number in 0..=2 {
      any opening in result.openings { opening.numbers.has(number) }
    }
  }

  // A declaration of a file gets an opening of its own, which only `same` can share.
  claim if succeeds {
    every first in declarations {
      every second in declarations {
        if meaning(first) is some((a, :own(:file(_, _))))
            and meaning(second) is some((b, :own(_)))
            and a != b {
          every opening in result.openings {
            not (opening.numbers.has(a) and opening.numbers.has(b))
          }
        }
      }
    }
  }

  Layout { openings: group(read_sources(declarations, keeps_stdio)) }
}

fn read_sources(declarations: [Text], keeps_stdio: Bool) -> Map<Fd, Source> {
  claim if succeeds {
    every text in declarations {
      meaning(text) is some((number, source)) and result.get(number) == source
    }
  }

  claim if succeeds {
    every number, source in result {
      is_declared(number, declarations)
        or (keeps_stdio and number <= 2 and source == :own(:inherited(number)))
    }
  }

  claim if succeeds and keeps_stdio { result.has(0) and result.has(1) and result.has(2) }

  var sources = Map<Fd, Source>()
  for at, declaration in declarations {
    invariant every text in declarations[..at] {
      meaning(text) is some((fd, meant)) and sources.get(fd) == meant
    }

    (number, source) = parse_declaration(declaration)
    if sources.has(number) { fail Problem.declared_twice(number) }
    sources[number] = source
  }

  if keeps_stdio {
    for number in 0..=2 { _ = sources.get_or_insert(number, :own(:inherited(number))) }
  }

  sources
}

// A layout file has one declaration on each line. Blank lines and those that begin with # are
// skipped.
pub fn declarations_in(file_text: Str) -> List<Text> {
  file_text.lines()
    .map(line => "{line.trim()}")
    .filter(line => line != "" and not line.starts_with("#"))
}

spec fn is_declared(number: Fd, declarations: [Text]) -> Bool {
  any text in declarations { meaning(text) is some((declared, _)) and declared == number }
}

// What a declaration says, by the table in README.md.
spec fn meaning(text: Str) -> (Fd, Source)? {
  opaque
  (digits, rest) = text.cut('=')
  number = try number_in(digits)
  source: Source = match (try rest).cut(':') {
    ("inherit", none) => :own(:inherited(number))
    ("inherit", some(from)) => :own(:inherited(try number_in(from)))
    ("same", some(other)) => :same(try number_in(other))
    (word, some(path)) if path.size > 0 and not path.has(0) =>
      :own(:file(try mode_called(word), path))
    else => return none
  }

  (number, source)
}

spec fn number_in(digits: [u8]) -> Fd? {
  number = try digits.parse_digits(10)
  if number < 1 << 31 { number } else { none }
}

spec fn mode_called(word: [u8]) -> Mode? {
  match word {
    "read" => :read
    "write" => :write
    "append" => :append
    "update" => :update
    "feed" => :feed
    "capture" => :capture
    "lock" => :lock
    "shared-lock" => :shared_lock
    else => none
  }
}

fn parse_declaration(text: Str) -> (Fd, Source) {
  claim if succeeds { meaning(text) == result } else { meaning(text) is none }

  (digits, some(rest)) = text.cut('=') else fail Problem.malformed(text)
  number = parse_number(digits) else fail Problem.malformed(text)
  (kind, operand) = rest.cut(':')
  if kind == "inherit" {
    from = parse_number(operand else digits) else fail Problem.malformed(text)
    return (number, :own(:inherited(from)))
  }

  if kind == "same" {
    other = parse_number(operand else "") else fail Problem.malformed(text)
    return (number, :same(other))
  }

  mode = Mode.all.first_where(mode => mode.word == kind) else fail Problem.unknown_kind(text)
  path = operand else fail Problem.malformed(text)
  if path.is_empty() or path.has(0) { fail Problem.malformed(text) }
  (number, :own(:file(mode, path)))
}

fn parse_number(digits: Str) -> Fd? { Fd.of(try digits.parse_digits(10)) }

// Whether a number that's declared as `source` belongs in `opening`.
spec fn leads_to(source: Source, opening: Opening) -> Bool {
  match source {
    :own(origin) => opening.origin == origin
    :same(other) => opening.numbers.has(other)
  }
}

// Whether each of an opening's numbers belongs there, and at most one of them names a file.
spec fn follows_sources(opening: Opening, sources: Map<Fd, Source>) -> Bool {
  every number in opening.numbers {
    sources.get(number) is some(source)
      and leads_to(source, opening)
      and every other in opening.numbers {
        if source is :own(:file(_, _)) and sources.get(other) is some(:own(_)) { other == number }
      }
  }
}

// Gathers the numbers that share an opening, in order of each opening's lowest number.
fn group(sources: Map<Fd, Source>) -> List<Opening> {
  claim if succeeds { have_own_numbers(result) }
  claim if succeeds {
    every number, _ in sources {
      any opening in result { opening.numbers.has(number) }
    }
  }

  claim if succeeds {
    every opening in result { follows_sources(opening, sources) }
  }

  var openings = List<Opening>(), owners = Map<Fd, Owner>()
  var places = Map<(Bool, Fd), Size>()
  numbers = sources.keys().sorted()
  for at, number in numbers {
    invariant are_owners(owners, sources)
    invariant every place, opening in openings {
      opening.numbers.size > 0 and every member in opening.numbers {
        owners.has(member)
          and owners[member].origin == opening.origin
          and places.get(opening_key(owners[member])) == place
      }
    }

    invariant every key, place in places {
      place < openings.size and opening_key(owners[openings[place].numbers[0]]) == key
    }

    invariant every done in numbers[..at] {
      owners.has(done)
        and places.has(opening_key(owners[done]))
        and openings[places[opening_key(owners[done])]].numbers.has(done)
    }

    owner = find_owner(number, sources, edit owners)
    place = copy places.get_or_insert(opening_key(owner), openings.size)
    if place == openings.size { openings.push(Opening { origin: owner.origin, numbers: [] }) }
    openings[place].numbers.push(number)
  }

  prove every place, opening in openings { follows_sources(opening, sources) } by {
    prove every number, owner in owners {
      opening.numbers.has(number) == (places.get(opening_key(owner)) == place)
    } by {
      prove numbers.has(number)
    }

    one_key_follows_sources(opening, opening_key(owners[opening.numbers[0]]), owners, sources)
  }

  openings
}

// A file is opened again for each declaration, but an inherited descriptor is open only once.
fn opening_key(owner: Owner) -> (Bool, Fd) {
  if owner.origin is :inherited(from) { (true, from) } else { (false, owner.number) }
}

// Whether each number in `owners` has the declaration at the end of its chain of `same`.
spec fn are_owners(owners: Map<Fd, Owner>, sources: Map<Fd, Source>) -> Bool {
  every number, owner in owners {
    sources.get(owner.number) == Source.own(owner.origin)
      and sources.get(number) is some(source)
      and match source {
        :own(_) => owner.number == number
        :same(other) => owners.get(other) == owner
      }
  }
}

proof fn one_key_follows_sources(
  opening: Opening,
  key: (Bool, Fd),
  owners: Map<Fd, Owner>,
  sources: Map<Fd, Source>,
) {
  require are_owners(owners, sources)
  require every member in opening.numbers {
    owners.has(member) and owners[member].origin == opening.origin
  }

  require every number, owner in owners {
    opening.numbers.has(number) == (opening_key(owner) == key)
  }

  claim follows_sources(opening, sources)
}

// Follows `same` from `start` to the declaration that opens something. `owners` remembers the
// answers, so that a long chain is followed only once.
fn find_owner(start: Fd, sources: Map<Fd, Source>, edit owners: Map<Fd, Owner>) -> Owner {
  proved require sources.has(start) and are_owners(owners, sources)
  claim if succeeds { are_owners(owners, sources) and owners.get(start) == result }
  claim every number, owner in old owners { owners.get(number) == owner }

  var chain = Set<Fd>(), at = start
  while not owners.has(at) {
    invariant are_owners(owners, sources) and sources.has(at) and (at == start or chain.has(start))
    invariant every link in chain {
      if owners.has(link) {
        link == at
      } else {
        sources.get(link) is some(:same(next)) and (next == at or chain.has(next))
      }
    }

    if chain.has(at) { fail Problem.shares_in_circle(at) }
    chain.add(at)
    match sources[at] {
      :own(origin) => owners[at] = Owner { number: at, origin }
      :same(other) if sources.has(other) => at = other
      :same(other) => fail Problem.shares_undeclared(at, other)
    }
  }

  owner = copy owners[at]
  spec known = owners
  for number in chain {
    invariant every link: Fd {
      owners.get(link)
        == if chain.has(link) and not _rest.has(link) { some(owner) } else { known.get(link) }
    }

    owners[number] = owner
  }

  owner
}

pub fn Opening.first_number(self) -> Fd { @numbers[0] }

pub fn Opening.is_lock(self) -> Bool { @origin is :file(:lock | :shared_lock, _) }

// Names an opening as it was declared, as in "1,2=write:log".
pub fn Opening.label(self) -> Text {
  numbers = @numbers.map(number => "{number}").join(",")
  match @origin {
    :file(mode, path) => "{numbers}={mode.word}:{path}"
    :inherited(from) => "{numbers}=inherit:{from}"
  }
}

pub fn Problem.message(self) -> Text {
  match self {
    :malformed(text) =>
      "{text}: expected NUMBER=KIND:FILE, NUMBER=same:NUMBER or NUMBER=inherit[:NUMBER]"
    :unknown_kind(text) => {
      words = Mode.all.map(mode => "{mode.word}").join(", ")
      "{text}: the kinds are {words}, same and inherit"
    }
    :declared_twice(number) => "descriptor {number} is declared twice"
    :shares_undeclared(number, other) => "{number}=same:{other}: descriptor {other} isn't declared"
    :shares_in_circle(number) =>
      "descriptor {number} is only the same as itself (to swap, use inherit)"
  }
}
