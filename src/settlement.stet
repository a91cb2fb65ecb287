// Makes one set of titles out of several final histories, which all start from the same titles.
part proofs/settlement

import ./chain { CheckpointId }
import ./combined
import ./offices { Roster }
import ./record { Record, are_final_histories }
import ./titles {
  Outcome, Title, Titles, Transfer, deeds_after, has_award, is_holder, is_sale_by, outcome_after,
}

// Settles the histories that these records make final between them. `line` is that of the inquiry,
// which any dispute that it opens dates from.
pub fn settle_records(opening: Titles, roster: Roster, records: [Record], line: Int) -> Titles {
  claim settles(result, opening, roster, records, line)

  whole = combined.combine(roster, records)
  histories = whole.final_histories()
  settled = settle(opening, histories, line)
  proof final_sales_are_kept(settled, opening, whole, histories)
  settled
}

// These titles are the settlement of the histories that are final in the combined records.
pub spec fn settles(
  settled: Titles,
  opening: Titles,
  roster: Roster,
  records: [Record],
  line: Int,
) -> Bool {
  any whole: Record, histories: List<List<Transfer>> {
    combined.is_drawn_from(whole, roster, records)
      and (every part in records { combined.covers(whole, part) })
      and are_final_histories(whole, histories)
      and is_settlement(settled, opening, histories, line)
      and loses_no_final_sale(settled, opening, whole)
  }
}

// Whoever got a parcel in a final history is its owner or a claimant, or sold it on in one.
spec fn loses_no_final_sale(settled: Titles, opening: Titles, whole: Record) -> Bool {
  every id: CheckpointId, parcel: Text, deed: Transfer {
    if whole.standing.finalized.has(id)
        and deeds_after(opening, whole.history_of(id), parcel).has(deed) {
      is_holder(settled.owners.get(parcel), deed.buyer)
        or any other, _ in whole.standing.finalized {
          is_sold_on(deeds_after(opening, whole.history_of(other), parcel), deed)
        }
    }
  }
}

fn settle(opening: Titles, histories: [List<Transfer>], line: Int) -> Titles {
  claim is_settlement(result, opening, histories, line)

  claim every parcel: Text {
    loses_no_sale(result.owners.get(parcel), opening, histories, parcel)
  }

  // No sale is invented: whoever holds a parcel, some history left it with them, or it's as it was.
  claim every parcel: Text, person: Text {
    if is_holder(result.owners.get(parcel), person) {
      result.owners.get(parcel) == opening.owners.get(parcel) or any history in histories {
        titles.title_after(opening, history, parcel) == Title.owned(person)
      }
    }
  }

  // A dispute only changes by a later award to one of its claimants.
  claim every parcel, title in opening.owners {
    if title is :disputed(names, inquiry_line) and result.owners.get(parcel) != title {
      any history in histories { has_award(history, parcel, names, inquiry_line) }
    }
  }

  Titles {
    owners: settle_owners(opening, histories, line),
    outcomes: settle_outcomes(opening, histories),
  }
}

spec fn is_settlement(
  settled: Titles,
  opening: Titles,
  histories: [List<Transfer>],
  line: Int,
) -> Bool {
  (every parcel: Text {
    is_settled(settled.owners.get(parcel), opening, histories, parcel, line)
  })
    and (every number: Int {
      is_merged(settled.outcomes.get(number), opening, histories, number)
    })
}

// The parcel's holders are its claimants, unless no history has moved it.
spec fn is_settled(
  title: Title?,
  opening: Titles,
  histories: [List<Transfer>],
  parcel: Text,
  line: Int,
) -> Bool {
  if every history in histories { deeds_after(opening, history, parcel).is_empty() } {
    return title == opening.owners.get(parcel)
  }

  is_well_formed(title, line) and every person: Text {
    is_holder(title, person) == is_claimant(opening, histories, parcel, person)
  }
}

// A new dispute dates from the inquiry's line, and has several claimants, in byte order.
spec fn is_well_formed(title: Title?, line: Int) -> Bool {
  if title is some(:disputed(names, inquiry_line)) {
    inquiry_line == line
      and names.size > 1
      and every at in 1..names.size { names[at - 1] < names[at] }
  } else {
    true
  }
}

spec fn is_claimant(
  opening: Titles,
  histories: [List<Transfer>],
  parcel: Text,
  person: Text,
) -> Bool {
  any history in histories {
    ends_with(deeds_after(opening, history, parcel), person) and every other in histories {
      not is_start(deeds_after(opening, history, parcel), deeds_after(opening, other, parcel))
    }
  }
}

spec fn ends_with(deeds: [Transfer], buyer: Text) -> Bool {
  deeds.last() is some(deed) and deed.buyer == buyer
}

spec fn is_start(deeds: [Transfer], longer: [Transfer]) -> Bool {
  deeds.size < longer.size and deeds.is_prefix_of(longer)
}

// Each of the parcel's buyers is its owner or a claimant, or sold it on.
spec fn loses_no_sale(
  title: Title?,
  opening: Titles,
  histories: [List<Transfer>],
  parcel: Text,
) -> Bool {
  every history in histories {
    every deed in deeds_after(opening, history, parcel) {
      is_holder(title, deed.buyer)
        or any other in histories { is_sold_on(deeds_after(opening, other, parcel), deed) }
    }
  }
}

spec fn is_sold_on(deeds: [Transfer], deed: Transfer) -> Bool {
  any at in 1..deeds.size { deeds[at - 1] == deed and is_sale_by(deeds[at], deed.buyer) }
}

// A transfer is done if it took effect anywhere, and is undecided only if it is everywhere.
// Otherwise it's refused, for the first of the reasons that the histories give.
spec fn is_merged(
  outcome: Outcome?,
  opening: Titles,
  histories: [List<Transfer>],
  number: Int,
) -> Bool {
  if opening.outcomes.has(number) { return outcome == opening.outcomes.get(number) }
  (outcome == :applied)
      == (any history in histories { outcome_after(opening, history, number) == :applied })
    and (outcome is none)
      == (every history in histories { outcome_after(opening, history, number) is none })
    and (outcome is none
      or any history in histories { outcome_after(opening, history, number) == outcome })
    and every history in histories {
      not outranks(outcome_after(opening, history, number), outcome)
    }
}

fn settle_owners(opening: Titles, histories: [List<Transfer>], line: Int) -> Map<Text, Title> {
  claim every parcel: Text {
    is_settled(result.get(parcel), opening, histories, parcel, line)
  }

  claim every parcel: Text {
    loses_no_sale(result.get(parcel), opening, histories, parcel)
  }

  registers = histories.map(history => titles.deeds_by_parcel(opening, history))
  var owners = Map<Text, Title>()
  for parcel, title in opening.owners {
    invariant every done, settled in owners { is_settled(settled, opening, histories, done, line) }
    invariant every done, settled in owners { loses_no_sale(settled, opening, histories, done) }
    invariant every each, _ in opening.owners { _rest.has(each) or owners.has(each) }

    rivals: List<List<Transfer>> = registers.map(deeds => deeds.get(parcel) else [])
    proof claimants_are_listed(rivals, opening, histories, parcel)
    owners[parcel] = settle_title(title, rivals, line)
    prove is_settled(owners.get(parcel), opening, histories, parcel, line)
    prove loses_no_sale(owners.get(parcel), opening, histories, parcel) by {
      sales_are_kept(rivals, opening, histories, parcel)
    }
  }

  owners
}

// `rivals` has the parcel's deeds in each history.
fn settle_title(opening: Title, rivals: [List<Transfer>], line: Int) -> Title {
  claim if every deeds in rivals { deeds.is_empty() } {
    result == opening
  } else {
    is_well_formed(result, line)
      and every person: Text { is_holder(result, person) == is_last_buyer(rivals, person) }
  }

  names = claimants(rivals)
  proof a_deed_makes_a_claimant(rivals)
  match names {
    [] => opening
    [owner] => :owned(owner)
    else => :disputed(names, inquiry_line: line)
  }
}

spec fn is_longest(rivals: [List<Transfer>], deeds: [Transfer]) -> Bool {
  every other in rivals { not is_start(deeds, other) }
}

spec fn is_last_buyer(rivals: [List<Transfer>], person: Text) -> Bool {
  any deeds in rivals { ends_with(deeds, person) and is_longest(rivals, deeds) }
}

// Returns the last buyers of the lists that aren't the start of a longer one, in byte order.
fn claimants(rivals: [List<Transfer>]) -> List<Text> {
  claim every person: Text { result.has(person) == is_last_buyer(rivals, person) }
  claim every at in 1..result.size { result[at - 1] < result[at] }

  var names = Set<Text>()
  for at, deeds in rivals {
    invariant every person: Text {
      names.has(person)
        == any done in rivals[..at] { ends_with(done, person) and is_longest(rivals, done) }
    }

    latest = deeds.last() else continue
    if not rivals.any(other => other.size > deeds.size and other.starts_with(deeds)) {
      names.add(latest.buyer)
    }
  }

  names.keys().sorted()
}

fn settle_outcomes(opening: Titles, histories: [List<Transfer>]) -> Map<Int, Outcome> {
  claim every number: Int { is_merged(result.get(number), opening, histories, number) }

  var outcomes = copy opening.outcomes
  for at, history in histories {
    // The outcomes so far are those of the histories so far.
    invariant every number: Int {
      is_merged(outcomes.get(number), opening, histories[..at], number)
    }

    merge(edit outcomes, titles.replay(opening, history).outcomes)
  }

  outcomes
}

fn merge(edit outcomes: Map<Int, Outcome>, others: Map<Int, Outcome>) {
  claim every number: Int {
    outcomes.get(number)
      == if outranks(others.get(number), (old outcomes).get(number)) {
        others.get(number)
      } else {
        (old outcomes).get(number)
      }
  }

  for number, outcome in others {
    if outranks(outcome, outcomes.get(number)) { outcomes[number] = outcome }
  }
}

fn outranks(outcome: Outcome?, other: Outcome?) -> Bool {
  ours = outcome else return false
  theirs = other else return true
  ours.rank() < theirs.rank()
}
