// Who owns each parcel, and how a transfer changes that.
import json { Json }

// `number` tells apart two sales of one parcel between the same people.
pub data Transfer is Json { number: Int, parcel: Text, seller: Text, buyer: Text }

pub type Outcome = applied | refused

// The titles after some transfers, and what came of each of those, by its number.
pub data Titles { owners: Map<Text, Text>, outcomes: Map<Int, Outcome> = Map() }

// Decides a transfer for good. A refused sale isn't kept for later, since it would then take effect
// if the seller ever bought the parcel back.
pub fn Titles.apply(edit self, transfer: Transfer) {
  spec is_new = not (old @outcomes).has(transfer.number)
  spec is_valid = is_new and (old @owners).get(transfer.parcel) == transfer.seller

  // A parcel changes hands exactly when its owner sells it, by a transfer that wasn't seen before.
  claim every parcel: Text {
    if is_valid and parcel == transfer.parcel {
      @owners.get(parcel) == transfer.buyer
    } else {
      @owners.get(parcel) == (old @owners).get(parcel)
    }
  }

  // The transfer is now decided, no earlier decision changes, and nothing else is decided.
  claim if is_new {
    @outcomes.get(transfer.number) == if is_valid { :applied } else { :refused }
  }

  claim every number, outcome in old @outcomes { @outcomes.get(number) == outcome }
  claim every number, _ in @outcomes { number == transfer.number or (old @outcomes).has(number) }

  if @outcomes.has(transfer.number) { return }
  if @owners.get(transfer.parcel) == transfer.seller {
    @owners[transfer.parcel] = transfer.buyer
    @outcomes[transfer.number] = :applied
  } else {
    @outcomes[transfer.number] = :refused
  }
}

// Whether none of the `earlier` transfers has this one's number.
pub spec fn is_first(earlier: [Transfer], transfer: Transfer) -> Bool {
  every other in earlier { other.number != transfer.number }
}

// Follows one parcel through a history. It moves each time that its owner sells it, unless that
// transfer has come up before.
pub spec fn owner_after(opening: Map<Text, Text>, history: [Transfer], parcel: Text) -> Text? {
  latest = history.last() else return opening.get(parcel)
  earlier = history[..history.size - 1]
  owner = owner_after(opening, earlier, parcel)
  if latest.parcel == parcel and owner == latest.seller and is_first(earlier, latest) {
    latest.buyer
  } else {
    owner
  }
}

// What came of the transfer with this number. It's decided the first time that it comes up.
pub spec fn outcome_after(opening: Map<Text, Text>, history: [Transfer], number: Int) -> Outcome? {
  claim (result is none) == every transfer in history { transfer.number != number }

  latest = try history.last()
  earlier = history[..history.size - 1]
  if outcome_after(opening, earlier, number) is some(outcome) { return outcome }
  if latest.number != number { return none }
  if owner_after(opening, earlier, latest.parcel) == latest.seller { :applied } else { :refused }
}

// These are the titles after every transfer in the history, in order, and no others.
pub spec fn follows_from(titles: Titles, opening: Map<Text, Text>, history: [Transfer]) -> Bool {
  (every parcel: Text {
    titles.owners.get(parcel) == owner_after(opening, history, parcel)
  })
    and (every number: Int {
      titles.outcomes.get(number) == outcome_after(opening, history, number)
    })
}

// Returns the titles after these transfers, in order.
pub fn replay(opening: Map<Text, Text>, transfers: [Transfer]) -> Titles {
  claim follows_from(result, opening, transfers)

  // No parcel vanishes, and nobody gets one except by one of these transfers.
  claim every parcel: Text { result.owners.has(parcel) == opening.has(parcel) }
  claim every parcel, owner in result.owners {
    opening.get(parcel) == owner
      or any transfer in transfers { transfer.parcel == parcel and transfer.buyer == owner }
  }

  var titles = Titles { owners: opening }
  for at, transfer in transfers {
    invariant follows_from(titles, opening, transfers[..at])

    titles.apply(transfer)
  }

  titles
}
