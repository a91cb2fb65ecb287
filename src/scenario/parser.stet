// Reads a scenario from its text. README.md has the format.
part of scenario

pub type ScenarioError = at_line(number: Int, message: Text) | no_honest_office

pub ScenarioError is Shown {
  fn text(self) -> Text {
    match self {
      :at_line(number, message) => "line {number}: {message}"
      :no_honest_office => "the scenario needs at least one honest office"
    }
  }
}

data Mistake { message: Text }

fn mistake(take message: Text) -> Mistake { Mistake { message } }

// The scenario so far, and what's only needed while it's being read.
type Parser {
  scenario: Scenario = Scenario {},
  has_quorum_line: Bool = false,
  last_lodged: Map<(OfficeId, Text), Int> = Map(),  // By office and parcel.
  people: People = People(),
}

pub fn parse(text: Str) -> Scenario {
  var parser = Parser {}
  for index, line in text.lines() {
    parser.add_line(line, index + 1) catch e {
      message = match e {
        Mistake(wrong) => wrong.message
        Misleading(wrong) => wrong.message
      }

      fail ScenarioError.at_line(index + 1, message)
    }
  }

  if parser.scenario.honest_offices().is_empty() { fail ScenarioError.no_honest_office }
  parser.scenario
}

fn Parser.add_line(edit self, line: Str, number: Int) {
  (content, comment) = split_comment(line)
  words = content.words().list()
  unseen.check_comment(comment)
  unseen.check_words(words)
  match words {
    [] => {}
    ["office" | "colluder" | "parcel", ..] if not @scenario.steps.is_empty() =>
      fail mistake("offices and parcels have to come first")
    ["office", name, weight] => @add_office(name, weight)
    ["colluder", name, weight] => {
      @add_office(name, weight)
      @scenario.colluders.add(@scenario.roster.offices.size - 1)
    }
    ["parcel", parcel, owner] => {
      if @scenario.owners.has(parcel) { fail mistake("there's already a parcel named {parcel}") }
      @people.add(owner, number)
      @scenario.owners[parcel] = :owned(owner)
    }
    ["quorum", share] => @set_quorum(share)
    else => @scenario.steps.push(@read_step(words, number))
  }
}

// A comment runs from the first word that starts with #.
fn split_comment(line: Str) -> (Str, Str) {
  for at, byte in line.bytes {
    if byte == '#' and (at == 0 or line[at - 1].is_space()) { return (line[..at], line[at..]) }
  }

  (line, "")
}

fn Parser.add_office(edit self, name: Str, digits: Str) {
  if name == "|" { fail mistake("an office can't be named |") }
  if @scenario.roster.find(name) is not none {
    fail mistake("there's already an office named {name}")
  }

  weight = read_number(digits, "a weight", 1, Int.max_value())
  @scenario.roster.add(Office { name, weight }) catch _ {
    fail mistake("the weights add up to more than {Int.max_value()}")
  }
}

fn Parser.set_quorum(edit self, share: Str) {
  if @has_quorum_line { fail mistake("there's already a quorum") }
  if not @scenario.steps.is_empty() { fail mistake("the quorum has to come before the first step") }
  @scenario.roster.set_quorum(read_quorum(share))
  @has_quorum_line = true
}

fn read_quorum(share: Str) -> Quorum {
  (above, some(below)) = share.cut('/') else fail mistake(usage("quorum"))
  numerator = read_number(above, "a quorum's numerator", 1, 1000)
  denominator = read_number(below, "a quorum's denominator", 1, 1000)
  if numerator > denominator { fail mistake("a quorum can't be more than the whole") }
  if 3 * numerator < 2 * denominator {
    fail mistake(
      "a quorum has to be at least 2/3, or a conflict could name less than a third of the weight"
    )
  }

  Quorum { numerator, denominator }
}

// A transfer is numbered by its line.
fn Parser.read_step(edit self, words: [Str], number: Int) -> Step {
  match words {
    ["transfer", parcel, "from", seller, "to", buyer, "at", name] =>
      @read_lodging(name, Transfer { number, parcel, kind: :sale(seller), buyer })
    ["award", parcel, "to", buyer, "at", name] =>
      @read_lodging(name, Transfer { number, parcel, kind: :award, buyer })
    ["partition", _, ..] => :partition(@read_sides(words[1..]))
    ["heal"] => :partition([@scenario.everyone()])
    ["loss", percent] => :loss(read_number(percent, "a loss", 0, 100))
    ["rounds", count] => :rounds(read_number(count, "a count of rounds", 0, Int.max_value()))
    ["inquiry"] => :inquiry(number)
    else => fail mistake(usage(words[0]))
  }
}

fn Parser.read_lodging(edit self, name: Str, take transfer: Transfer) -> Step {
  office = @find_office(name)
  if @scenario.colluders.has(office) {
    fail mistake("{name} is a colluder, and takes no transfers")
  }

  if not @scenario.owners.has(transfer.parcel) {
    fail mistake("there's no parcel named {transfer.parcel}")
  }

  if transfer.kind is :sale(seller) { @people.add(seller, transfer.number) }
  @people.add(transfer.buyer, transfer.number)

  queue = (office, transfer.parcel)
  previous = @last_lodged.get(queue)
  @last_lodged[queue] = transfer.number
  @scenario.lodgings.push(Lodging { transfer, previous })
  :lodge(office, @scenario.lodgings.size - 1)
}

fn Parser.read_sides(self, words: [Str]) -> List<Side> {
  var sides = List<Side>()
  for names in words.split_where(word => word == "|") {
    if names.is_empty() { fail mistake("a side has no offices") }
    var side = Side()
    for name in names {
      office = @find_office(name)
      if side.has(office) { fail mistake("{name} is on one side twice") }
      side.push(office)
    }

    sides.push(side)
  }

  for office in @scenario.honest_offices() {
    if sides.count(side => side.has(office)) != 1 {
      fail mistake(
        "{@scenario.roster.offices[office].name} is honest, so it has to be on exactly one side"
      )
    }
  }

  sides
}

fn Parser.find_office(self, name: Str) -> OfficeId {
  @scenario.roster.find(name) else fail mistake("there's no office named {name}")
}

fn read_number(digits: Str, what: Str, low: Int, high: Int) -> Int {
  if digits.to_int() is some(number) and low <= number <= high { return number }
  fail mistake("{what} has to be a whole number from {low} to {high}")
}

table usage(keyword: Str) -> Str {
  "office"    => "expected `office NAME WEIGHT`"
  "colluder"  => "expected `colluder NAME WEIGHT`"
  "parcel"    => "expected `parcel NAME OWNER`"
  "quorum"    => "expected `quorum N/D`, with no spaces around the slash"
  "transfer"  => "expected `transfer PARCEL from SELLER to BUYER at OFFICE`"
  "award"     => "expected `award PARCEL to NAME at OFFICE`"
  "partition" => "expected `partition OFFICE... | OFFICE...`"
  "heal"      => "expected `heal` by itself"
  "loss"      => "expected `loss PERCENT`"
  "rounds"    => "expected `rounds COUNT`"
  "inquiry"   => "expected `inquiry` by itself"
  else        => "expected office, colluder, parcel, quorum, transfer, award, partition, heal, loss, rounds or inquiry"
}
