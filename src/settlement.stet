// Makes one set of titles out of several final histories.
//
// A parcel's deeds, in one history, are the transfers that took effect on it there, in order.
import ./titles { Outcome, Title, Titles, Transfer }

// Each history starts from the `opening` titles.
pub fn settle(opening: Titles, histories: [List<Transfer>]) -> Titles {
  Titles {
    owners: settle_owners(opening, histories),
    outcomes: settle_outcomes(opening, histories),
  }
}

fn settle_owners(opening: Titles, histories: [List<Transfer>]) -> Map<Text, Title> {
  registers = histories.map(history => titles.deeds_by_parcel(opening, history))
  var owners = Map<Text, Title>()
  for parcel, title in opening.owners {
    owners[parcel] = settle_title(title, registers.map(deeds => deeds.get(parcel) else []))
  }

  owners
}

// `rivals` has the parcel's deeds in each history.
fn settle_title(opening: Title, rivals: [List<Transfer>]) -> Title {
  names = claimants(rivals)
  match names {
    [] => opening
    [owner] => :owned(owner)
    else => :disputed(names)
  }
}

// Returns the last buyers of the lists that aren't the start of a longer one, in byte order.
fn claimants(rivals: [List<Transfer>]) -> List<Text> {
  var names = Set<Text>()
  for deeds in rivals {
    latest = deeds.last() else continue
    if not rivals.any(other => other.size > deeds.size and other.starts_with(deeds)) {
      names.add(latest.buyer)
    }
  }

  names.keys().sorted()
}

fn settle_outcomes(opening: Titles, histories: [List<Transfer>]) -> Map<Int, Outcome> {
  var outcomes = copy opening.outcomes
  for history in histories {
    for number, outcome in titles.replay(opening, history).outcomes {
      if outcomes.get(number) != :applied { outcomes[number] = outcome }
    }
  }

  outcomes
}
