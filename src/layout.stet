// The layout that an operator declares: which numbers the command gets, and where each leads.

pub const max_fd = 0x7fff_ffff  // A descriptor's number is a C int.

pub type Fd = Int where 0 <= it <= max_fd

pub table Access | can_read: Bool | can_write: Bool {
  read           | true           | false
  write          | false          | true
  append         | false          | true
  read_write     | true           | true
  neither        | false          | false
}

// The ways to use a file, and the word that declares each. An input has to exist already.
pub table Mode | word: Str     | access: Access | is_input: Bool | truncates: Bool {
  read         | "read"        | :read          | true           | false
  write        | "write"       | :write         | false          | true
  append       | "append"      | :append        | false          | false
  update       | "update"      | :read_write    | true           | false
  feed         | "feed"        | :read          | true           | false
  capture      | "capture"     | :write         | false          | true
  lock         | "lock"        | :read          | false          | false
  shared_lock  | "shared-lock" | :read          | false          | false
}

// Where an opening comes from: a file, or one of the launcher's own descriptors.
pub type Origin = file(Mode, Text) | inherited(Fd)

// One opening of a file. Its numbers share a position, and those of other openings don't.
pub data Opening { origin: Origin, numbers: List<Fd> }

pub type Layout { pub readonly openings: List<Opening> }

pub type Problem =
  | malformed(Text)
  | unknown_kind(Text)
  | declared_twice(Fd)
  | shares_undeclared(Fd, Fd)
  | shares_in_circle(Fd)

type Source = own(Origin) | same(Fd)

// Reads declarations such as "3=read:in.txt", whose order doesn't matter. With `keeps_stdio`, any
// of 0, 1 and 2 that isn't declared is inherited.
pub fn parse(declarations: [Text], keeps_stdio: Bool = false) -> Layout {
  var sources = Map<Fd, Source>()
  for declaration in declarations {
    (number, source) = parse_declaration(declaration)
    if sources.has(number) { fail Problem.declared_twice(number) }
    sources[number] = source
  }

  if keeps_stdio {
    for number in 0..=2 { _ = sources.get_or_insert(number, :own(:inherited(number))) }
  }

  Layout { openings: group(sources) }
}

// A layout file has one declaration on each line. Blank lines and those that begin with # are
// skipped.
pub fn declarations_in(file_text: Str) -> List<Text> {
  file_text.lines()
    .map(line => "{line.trim()}")
    .filter(line => line != "" and not line.starts_with("#"))
}

fn parse_declaration(text: Str) -> (Fd, Source) {
  (digits, some(rest)) = text.cut('=') else fail Problem.malformed(text)
  number = parse_number(digits) else fail Problem.malformed(text)
  (kind, operand) = rest.cut(':')
  if kind == "inherit" {
    from = parse_number(operand else digits) else fail Problem.malformed(text)
    return (number, :own(:inherited(from)))
  }

  if kind == "same" {
    other = parse_number(operand else "") else fail Problem.malformed(text)
    return (number, :same(other))
  }

  mode = Mode.all.first_where(mode => mode.word == kind) else fail Problem.unknown_kind(text)
  path = operand else fail Problem.malformed(text)
  if path.is_empty() or path.has(0) { fail Problem.malformed(text) }
  (number, :own(:file(mode, path)))
}

fn parse_number(digits: Str) -> Fd? { Fd.of(try digits.parse_digits(10)) }

// Gathers the numbers that share an opening, in order of each opening's lowest number.
fn group(sources: Map<Fd, Source>) -> List<Opening> {
  var openings = List<Opening>(), owners = Map<Fd, (Fd, Origin)>()
  var places = Map<(Bool, Fd), Size>()
  for number in sources.keys().sorted() {
    (owner, origin) = find_owner(number, sources, edit owners)

    // A file is opened again for each declaration, but an inherited descriptor is open only once.
    key = if origin is :inherited(from) { (true, from) } else { (false, owner) }
    place = copy places.get_or_insert(key, openings.size)
    if place == openings.size { openings.push(Opening { origin, numbers: [] }) }
    openings[place].numbers.push(number)
  }

  openings
}

// Follows `same` from `start` to the declaration that opens something. `owners` remembers the
// answers, so that a long chain is followed only once.
fn find_owner(
  start: Fd,
  sources: Map<Fd, Source>,
  edit owners: Map<Fd, (Fd, Origin)>,
) -> (Fd, Origin) {
  var chain = Set<Fd>(), at = start
  while not owners.has(at) {
    if chain.has(at) { fail Problem.shares_in_circle(at) }
    chain.add(at)
    match sources[at] {
      :own(origin) => owners[at] = (at, origin)
      :same(other) if sources.has(other) => at = other
      :same(other) => fail Problem.shares_undeclared(at, other)
    }
  }

  owner = copy owners[at]
  for number in chain { owners[number] = owner }
  owner
}

pub fn Opening.first_number(self) -> Fd { @numbers[0] }

pub fn Opening.is_lock(self) -> Bool { @origin is :file(:lock | :shared_lock, _) }

// Names an opening as it was declared, as in "1,2=write:log".
pub fn Opening.label(self) -> Text {
  numbers = @numbers.map(number => "{number}").join(",")
  match @origin {
    :file(mode, path) => "{numbers}={mode.word}:{path}"
    :inherited(from) => "{numbers}=inherit:{from}"
  }
}

pub fn Problem.message(self) -> Text {
  match self {
    :malformed(text) =>
      "{text}: expected NUMBER=KIND:FILE, NUMBER=same:NUMBER or NUMBER=inherit[:NUMBER]"
    :unknown_kind(text) => {
      words = Mode.all.map(mode => "{mode.word}").join(", ")
      "{text}: the kinds are {words}, same and inherit"
    }
    :declared_twice(number) => "descriptor {number} is declared twice"
    :shares_undeclared(number, other) => "{number}=same:{other}: descriptor {other} isn't declared"
    :shares_in_circle(number) =>
      "descriptor {number} is only the same as itself (to swap, use inherit)"
  }
}
