// A slow, plain model of the program: finality and offenses, then titles, then the whole report.
// It's worked out from scratch from the checkpoints and the votes. Don't share code between it and
// what it checks, or one slip would change both.
import codec
import server/scenarios { run_command }
import ./chain { Checkpoint, CheckpointId, genesis }
import ./offices { OfficeId, Quorum, Weight, two_thirds }
import ./record { Record }
import ./scenario { Scenario }
import ./simulation
import ./titles { Transfer }
import ./votes { Link, Vote }

pub data World {
  weights: List<Weight>,
  checkpoints: List<Checkpoint>,
  cast: List<Vote>,
  root: CheckpointId = genesis,
  quorum: Quorum = two_thirds,
}

fn parent_of(world: World, id: CheckpointId) -> CheckpointId? {
  world.checkpoints.first_where(checkpoint => checkpoint.id == id)?.parent
}

fn is_above(world: World, id: CheckpointId, ancestor: CheckpointId) -> Bool {
  parent = parent_of(world, id) else return false
  parent == ancestor or is_above(world, parent, ancestor)
}

pub fn justifies(world: World, link: Link) -> Bool {
  voters = Set.of(world.cast.filter(vote => vote.link == link).map(vote => vote.office))
  support = voters.keys().sum(office => world.weights[office])
  support >= (world.weights.sum() * world.quorum.numerator).ceil_div(world.quorum.denominator)
    and is_above(world, link.target, link.source)
    and is_justified(world, link.source)
}

pub fn is_justified(world: World, id: CheckpointId) -> Bool {
  id == world.root or world.cast.any(vote => vote.link.target == id and justifies(world, vote.link))
}

pub fn is_final(world: World, id: CheckpointId) -> Bool {
  world.cast.any(vote => {
    vote.link.source == id
      and parent_of(world, vote.link.target) == id
      and justifies(world, vote.link)
  })
}

fn final_ids(world: World) -> List<CheckpointId> {
  world.checkpoints.map(checkpoint => checkpoint.id).filter(id => is_final(world, id))
}

// Each pair of final checkpoints on different branches, with the lower one first.
pub fn conflicts(world: World) -> List<(CheckpointId, CheckpointId)> {
  finals = final_ids(world)
  finals.flat_map(high => {
    finals
      .filter(low => low != high and low.height <= high.height and not is_above(world, high, low))
      .map(low => (low, high))
  })
}

// Whether one office cast both votes, and `a` is at the same height as `b` or spans it.
pub fn breaks_a_rule(a: Vote, b: Vote) -> Bool {
  (x, y) = (a.link, b.link)
  a.office == b.office
    and ((x != y and x.target.height == y.target.height)
      or x.source.height < y.source.height < y.target.height < x.target.height)
}

// The transfers on the way to `id`, oldest first.
fn history(world: World, id: CheckpointId) -> List<Transfer> {
  if id == world.root { return [] }
  checkpoint = world.checkpoints.first_where(each => each.id == id) else panic("a gap")
  history(world, checkpoint.parent) + checkpoint.batch
}

type Objection = undisputed | early | outsider

// A parcel with one holder is owned, and one with several is disputed.
data Book {
  holders: Map<Text, List<Text>>,
  done: List<Transfer> = [],
  decided: Set<Int> = Set(),
  opened: Map<Text, Int> = Map(),             // The line that opened each parcel's latest dispute.
  objections: Set<(Int, Objection)> = Set(),  // All that held against each award, in any history.
}

fn Book.objections_to(self, award: Transfer) -> List<Objection> {
  holders = @holders[award.parcel]
  Objection.all.filter(objection => match objection {
    :undisputed => holders.size == 1
    :early => @opened.get(award.parcel) is some(line) and award.number < line
    :outsider => holders.size == 1 or not holders.has(award.buyer)
  })
}

fn Book.after(self, transfers: [Transfer]) -> Book {
  var book = self
  for transfer in transfers {
    if book.decided.has(transfer.number) { panic("a transfer came up to be decided again") }
    book.decided.add(transfer.number)
    takes_effect = match transfer.kind {
      :sale(seller) => book.holders[transfer.parcel] == [seller]
      :award => {
        objections = book.objections_to(transfer)
        for objection in objections { book.objections.add((transfer.number, objection)) }
        objections.is_empty()
      }
    }

    if takes_effect {
      book.holders[transfer.parcel] = [transfer.buyer]
      book.done.push(transfer)
    }
  }

  book
}

fn Book.after_each_final_history(self, world: World) -> List<Book> {
  final_ids(world).map(id => @after(history(world, id)))
}

fn Book.settled(self, endings: [Book], line: Int) -> Book {
  var book = self
  for parcel, _ in @holders {
    lists = endings.map(ending => ending.done[@done.size..].filter(each => each.parcel == parcel))
    starts = lists.flat_map(list => List.filled_by(list.size, size => list[..size].list()))
    buyers = lists
      .filter(list => not starts.has(list))
      .filter_map(list => list.last().map(each => "{each.buyer}"))
    if not buyers.is_empty() { book.holders[parcel] = Set.of(buyers).keys().sorted() }
    if Set.of(buyers).size > 1 { book.opened[parcel] = line }
  }

  for ending in endings {
    book.decided.add_all(ending.decided)
    book.objections.add_all(ending.objections)
    for transfer in ending.done { book.done.push_unique(transfer) }
  }

  book
}

// The rest works out what the command should print, from what each honest office holds. It shares
// the parser and the simulation with the command, but not the audit, the titles, the settlement or
// the report.
data Holding { office: OfficeId, head: CheckpointId, record: Record }

fn holdings_after(input: Str, seed: Int) -> List<Holding> {
  played = simulation.play(scenario.parse(input), seed, _ => {})
  played.nodes.map((office, node) => Holding { office, head: node.head, record: node.record })
}

// What the model carries from one expulsion to the next.
data Term { weights: List<Weight>, quorum: Quorum, root: CheckpointId, book: Book }

// All that the honest offices have received between them.
fn world_of(term: Term, holdings: [Holding]) -> World {
  checkpoints = holdings.flat_map(held => held.record.tree.checkpoints.values())
  World {
    weights: term.weights,
    checkpoints: Set.of(checkpoints).keys(),
    cast: Set.of(holdings.flat_map(held => held.record.tally.votes.values())).keys(),
    root: term.root,
    quorum: term.quorum,
  }
}

// Each way to charge the office that cast these votes, and show two of them.
fn charges_for(cast: [Vote]) -> List<Text> {
  var charges = List<Text>()
  for a in cast {
    for b in cast.filter(other => breaks_a_rule(a, other)) {
      charge = if a.link.target.height == b.link.target.height {
        "voted twice at height {a.link.target.height}"
      } else {
        "cast a vote that spans another of its own"
      }

      charges.push("{charge}\n{vote_line(a)}{vote_line(b)}")
      charges.push("{charge}\n{vote_line(b)}{vote_line(a)}")
    }
  }

  charges
}

fn label(id: CheckpointId) -> Text { "{id.height}:{codec.hex(id.digest[..4])}" }

fn vote_line(vote: Vote) -> Text {
  "    {label(vote.link.source)} -> {label(vote.link.target)}\n"
}

fn reason_against(book: Book, award: Transfer) -> Text {
  if book.objections.has((award.number, :undisputed)) { return "{award.parcel} wasn't disputed" }
  if book.objections.has((award.number, :early)) { return "it came before the dispute" }
  "{award.buyer} wasn't a claimant"
}

// The random scenarios' parcels have names of one length, so they need no padding.
fn title_lines(plan: Scenario, book: Book) -> List<Text> {
  var lines = book.holders.map((parcel, holders) => {
    if holders is [owner] {
      "  {parcel}  {owner}"
    } else {
      "  {parcel}  (disputed: {holders.join(", ")})"
    }
  })

  for lodging in plan.lodgings {
    lodged = lodging.transfer
    if book.done.has(lodged) { continue }
    (what, why) = match lodged.kind {
      :sale(seller) => ("from {seller} to {lodged.buyer}", "{seller} wasn't the owner")
      :award => ("awarded to {lodged.buyer}", reason_against(book, lodged))
    }

    status = if book.decided.has(lodged.number) { "refused, as {why}" } else { "not final here" }
    lines.push("  - {lodged.parcel} {what} (line {lodged.number}): {status}")
  }

  lines
}

fn expect_titles(sections: [Text], plan: Scenario, term: Term, holdings: [Holding]) {
  groups = holdings.group_by(held => held.head).values()
  expect sections.size == groups.size
  for at, group in groups {
    names = group.map(held => plan.roster.offices[held.office].name).join(", ")
    lines = sections[at].lines()
    expect lines[0] == "Final titles at {names} (checkpoint {label(group[0].head)})"
    for held in group {
      book = term.book.after(history(world_of(term, [held]), held.head))
      expect lines[1..].join("\n") == title_lines(plan, book).join("\n")
    }
  }
}

fn expect_conflict(section: Str, world: World) {
  pairs = conflicts(world)
  lowest = pairs.map(((_, high)) => high.height).min() else {
    expect section == "No final checkpoints conflict."
    return
  }

  expect pairs.any(((low, high)) => {
    pair = "{label(low)} and {label(high)}"
    high.height == lowest and section == "CONFLICT: {pair} are both final, on different branches."
  })
}

// Returns the accused.
fn expect_evidence(section: Str, plan: Scenario, world: World) -> List<OfficeId> {
  var accused = List<OfficeId>(), weight = 0
  for id, office in plan.roster.offices {
    charges = charges_for(world.cast.filter(vote => vote.office == id))
    if charges.is_empty() { continue }
    expect plan.colluders.has(id) and world.weights[id] > 0
    expect charges.any(charge => {
      section.contains("\n  {office.name} (weight {office.weight}) {charge}")
    })

    accused.push(id)
    weight += office.weight
  }

  if accused.is_empty() {
    expect section == "No office is accused.\n"
  } else {
    expect section.lines().size == 3 * accused.size + 2
    expect section.ends_with("hold {weight} of the total weight of {world.weights.sum()}.\n")
  }

  expect 3 * weight >= world.weights.sum() or conflicts(world).is_empty()
  accused
}

// Each buyer is a holder afterwards or sold the parcel on, and each new holder was a buyer.
fn expect_no_sale_lost_or_invented(before: Book, endings: [Book], settled: Book) {
  sales = endings.flat_map(ending => ending.done[before.done.size..].list())
  for sale in sales {
    expect settled.holders[sale.parcel].has(sale.buyer)
      or sales.any(
        next => next != sale and next.parcel == sale.parcel and next.kind == :sale(sale.buyer)
      )
  }

  for parcel, holders in settled.holders {
    expect holders == before.holders[parcel]
      or holders.all(holder => sales.any(sale => sale.parcel == parcel and sale.buyer == holder))
  }
}

// Checks the block of the inquiry that follows these lines, and makes its expulsion, if any.
fn expect_inquiry(section: Str, earlier: [Str], seed: Int, edit term: Term) {
  input = earlier.join("\n")
  plan = scenario.parse(input)
  world = world_of(term, holdings_after(input, seed))
  lines = section.lines()
  end = lines.find_where(line => line.starts_with("Expelled")) else lines.size
  expect lines[0] == "Inquiry at line {earlier.size + 1}"
  expect_conflict(lines[1], world)
  accused = expect_evidence("{lines[2..end].join("\n")}\n", plan, world)
  if accused.is_empty() {
    expect lines.size == 3
    return
  }

  endings = term.book.after_each_final_history(world)
  settled = term.book.settled(endings, line: earlier.size + 1)
  expect_no_sale_lost_or_invented(term.book, endings, settled)
  term.book = settled
  term.root.height = plan.steps.sum(step => if step is :rounds(count) { count } else { 0 })
  for office in accused { term.weights[office] = 0 }

  names = accused.map(office => plan.roster.offices[office].name).join(", ")
  var expected = "Expelled: {names}. The total weight is now {term.weights.sum()}."
  for parcel, holders in term.book.holders {
    if holders.size > 1 { expected.add("\nDisputed: {parcel} ({holders.join(", ")})") }
  }

  expect lines[end..].join("\n") == expected
}

// The model is told the quorum, so that it doesn't depend on how that line is read.
pub fn expect_report(input: Str, seed: Int, quorum: Quorum = two_thirds) {
  plan = scenario.parse(input)
  ran = run_command("--seed={seed}", input)
  var sections: List<Text> = ran.stdout.split_text("\n\n").map(section => "{section}")
  var term = Term {
    weights: plan.roster.offices.map(office => office.weight),
    quorum,
    root: genesis,
    book: Book { holders: Map.of(plan.owners.keys(), parcel => (parcel, ["p0"])) },
  }

  lines = input.lines()
  for at, line in lines {
    if line == "inquiry" {
      expect_inquiry(sections.remove(0), lines[..at], seed, edit term)
    }
  }

  holdings = holdings_after(input, seed)
  world = world_of(term, holdings)
  expect_titles(sections[..sections.size - 2], plan, term, holdings)
  expect_conflict(sections[sections.size - 2], world)
  _ = expect_evidence(sections[sections.size - 1], plan, world)

  // Every line that says whether there's a conflict has been checked by now.
  expect ran.exit_code == if ran.stdout.contains("\nCONFLICT: ") { 1 } else { 0 }
}
