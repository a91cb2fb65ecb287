// Who owns each parcel, and how a transfer changes that.

pub type Seller = Text where it.size > 0

// A parcel is sold by its owner, or awarded by a court, which needs no seller.
pub type Kind = sale(seller: Seller) | award

// `number` is its line, which tells apart two sales of one parcel between the same people. What
// goes into a batch's hash is chain.stet's HashedTransfer.
pub data Transfer { number: Int, parcel: Text, kind: Kind, buyer: Text }

pub spec fn is_sale_by(transfer: Transfer, person: Text) -> Bool {
  transfer.kind is :sale(seller) and seller == person
}

// A dispute has the line of the inquiry that opened it.
pub type Title = owned(Text) | disputed(claimants: List<Text>, inquiry_line: Int)

// This person is the owner or a claimant.
pub spec fn is_holder(title: Title?, person: Text) -> Bool {
  match title {
    some(:owned(owner)) => owner == person
    some(:disputed(claimants, _)) => claimants.has(person)
    none => false
  }
}

// A sale has to be by the owner, and an award has to follow a dispute and be to a claimant.
pub spec fn is_allowed(title: Title?, transfer: Transfer) -> Bool {
  match transfer.kind {
    :sale(seller) => title is some(:owned(owner)) and owner == seller
    :award => title is some(:disputed(claimants, inquiry_line))
      and transfer.number > inquiry_line
      and claimants.has(transfer.buyer)
  }
}

// Of several reasons that are true, the one with the lowest rank is given.
pub table Refusal | rank: Int {
  not_owner       | 1
  not_disputed    | 2
  too_early       | 3
  not_claimant    | 4
}

spec fn is_true_of(reason: Refusal, title: Title?, transfer: Transfer) -> Bool {
  if transfer.kind is :sale(seller) { return reason == :not_owner and title != Title.owned(seller) }

  match reason {
    :not_owner => false
    :not_disputed => title is not some(:disputed(_, _))
    :too_early => title is some(:disputed(_, inquiry_line)) and transfer.number <= inquiry_line
    :not_claimant => not is_holder(title, transfer.buyer)
  }
}

pub type Outcome = applied | refused(Refusal)

// Where histories differ on a transfer, the outcome with the lowest rank stands.
pub fn Outcome.rank(self) -> Int {
  if self is :refused(reason) { reason.rank } else { 0 }
}

// The titles after some transfers, and what came of each of those, by its number.
pub data Titles { owners: Map<Text, Title>, outcomes: Map<Int, Outcome> = Map() }

pub data Dispute { parcel: Text, claimants: List<Text> }

pub fn Titles.disputes(self) -> List<Dispute> {
  @owners.filter_map((parcel, title) => {
    :disputed(claimants, _) = title else return none
    Dispute { parcel, claimants }
  })
}

fn decide(title: read Title?, transfer: Transfer) -> Outcome {
  claim (result == :applied) == is_allowed(title, transfer)
  claim if result is :refused(reason) {
    is_true_of(reason, title, transfer) and every other: Refusal {
      if is_true_of(other, title, transfer) { reason.rank <= other.rank }
    }
  }

  if transfer.kind is :sale(seller) {
    is_owner = title is some(:owned(owner)) and owner == seller
    return if is_owner { :applied } else { :refused(:not_owner) }
  }

  some(:disputed(claimants, inquiry_line)) = title else return :refused(:not_disputed)
  if transfer.number <= inquiry_line { return :refused(:too_early) }
  if claimants.has(transfer.buyer) { :applied } else { :refused(:not_claimant) }
}

// Decides a transfer for good. A refused sale isn't kept for later, since it would then take effect
// if the seller ever bought the parcel back.
pub fn Titles.apply(edit self, transfer: Transfer) {
  spec is_new = not (old @outcomes).has(transfer.number)
  spec is_valid = is_new and is_allowed((old @owners).get(transfer.parcel), transfer)

  // A parcel changes hands exactly when its title allows a transfer that wasn't seen before.
  claim every parcel: Text {
    if is_valid and parcel == transfer.parcel {
      @owners.get(parcel) == Title.owned(transfer.buyer)
    } else {
      @owners.get(parcel) == (old @owners).get(parcel)
    }
  }

  // The transfer is now decided, no earlier decision changes, and nothing else is decided.
  claim if is_new {
    @outcomes.get(transfer.number) == decide((old @owners).get(transfer.parcel), transfer)
  }

  claim every number, outcome in old @outcomes { @outcomes.get(number) == outcome }
  claim every number, _ in @outcomes { number == transfer.number or (old @outcomes).has(number) }

  if @outcomes.has(transfer.number) { return }
  outcome = decide(@owners.get(transfer.parcel), transfer)
  if outcome == :applied { @owners[transfer.parcel] = :owned(transfer.buyer) }
  @outcomes[transfer.number] = outcome
}

// Whether this transfer is still undecided after the `earlier` ones.
pub spec fn is_first(opening: Titles, earlier: [Transfer], transfer: Transfer) -> Bool {
  not opening.outcomes.has(transfer.number)
    and every other in earlier { other.number != transfer.number }
}

// Follows one parcel through a history. It moves with each transfer that its title allows, unless
// that transfer has come up before.
pub spec fn title_after(opening: Titles, history: [Transfer], parcel: Text) -> Title? {
  latest = history.last() else return opening.owners.get(parcel)
  earlier = history[..history.size - 1]
  title = title_after(opening, earlier, parcel)
  if latest.parcel == parcel and is_allowed(title, latest) and is_first(opening, earlier, latest) {
    Title.owned(latest.buyer)
  } else {
    title
  }
}

// What came of the transfer with this number. It's decided the first time that it comes up.
pub spec fn outcome_after(opening: Titles, history: [Transfer], number: Int) -> Outcome? {
  claim if opening.outcomes.has(number) { result == opening.outcomes.get(number) }
  claim (result is none)
    == (not opening.outcomes.has(number)
      and every transfer in history { transfer.number != number })

  latest = history.last() else return opening.outcomes.get(number)
  earlier = history[..history.size - 1]
  if outcome_after(opening, earlier, number) is some(outcome) { return outcome }
  if latest.number != number { return none }
  decide(title_after(opening, earlier, latest.parcel), latest)
}

// These are the titles after every transfer in the history, in order, and no others.
pub spec fn follows_from(titles: Titles, opening: Titles, history: [Transfer]) -> Bool {
  (every parcel: Text {
    titles.owners.get(parcel) == title_after(opening, history, parcel)
  })
    and (every number: Int {
      titles.outcomes.get(number) == outcome_after(opening, history, number)
    })
}

pub spec fn has_award(
  history: [Transfer],
  parcel: Text,
  claimants: [Text],
  inquiry_line: Int,
) -> Bool {
  any award in history {
    award.parcel == parcel
      and award.kind is :award
      and award.number > inquiry_line
      and claimants.has(award.buyer)
  }
}

// Returns the titles after these transfers, in order.
pub fn replay(opening: Titles, transfers: [Transfer]) -> Titles {
  claim follows_from(result, opening, transfers)

  // No parcel vanishes, and nobody gets one except by one of these transfers.
  claim every parcel: Text { result.owners.has(parcel) == opening.owners.has(parcel) }
  claim every parcel, title in result.owners {
    opening.owners.get(parcel) == title or any transfer in transfers {
      transfer.parcel == parcel and title == :owned(transfer.buyer)
    }
  }

  // A dispute only ends by a later award to one of its claimants.
  claim every parcel, title in opening.owners {
    if title is :disputed(claimants, inquiry_line) and result.owners.get(parcel) != title {
      has_award(transfers, parcel, claimants, inquiry_line)
    }
  }

  var titles = copy opening
  for transfer in transfers { titles.apply(transfer) }

  titles
}

// A parcel's deeds are the transfers of a history that take effect on it, in order.
pub spec fn deeds_after(opening: Titles, history: [Transfer], parcel: Text) -> [Transfer] {
  // They lead from the opening title to the closing one, and each buyer is the next seller.
  claim if result.first() is some(deed) { is_allowed(opening.owners.get(parcel), deed) }
  claim every at in 1..result.size { is_sale_by(result[at], result[at - 1].buyer) }
  claim title_after(opening, history, parcel)
    == if result.last() is some(deed) {
      Title.owned(deed.buyer)
    } else {
      opening.owners.get(parcel)
    }

  // None was decided before, and none takes effect twice.
  claim every deed in result {
    history.has(deed) and deed.parcel == parcel and not opening.outcomes.has(deed.number)
  }

  claim every j in 0..result.size {
    every i in 0..j { result[i].number != result[j].number }
  }

  latest = history.last() else return []
  earlier = history[..history.size - 1]
  deeds = deeds_after(opening, earlier, parcel)
  title = title_after(opening, earlier, parcel)
  if latest.parcel == parcel and is_allowed(title, latest) and is_first(opening, earlier, latest) {
    deeds + [latest]
  } else {
    deeds
  }
}

// Leaves out the parcels that have no deeds.
pub fn deeds_by_parcel(opening: Titles, history: [Transfer]) -> Map<Text, List<Transfer>> {
  claim every parcel: Text {
    (result.get(parcel) else []) == deeds_after(opening, history, parcel)
  }

  var titles = copy opening, deeds = Map<Text, List<Transfer>>()
  for at, transfer in history {
    invariant follows_from(titles, opening, history[..at])
    invariant every parcel: Text {
      (deeds.get(parcel) else []) == deeds_after(opening, history[..at], parcel)
    }

    if not titles.outcomes.has(transfer.number)
        and decide(titles.owners.get(transfer.parcel), transfer) == :applied {
      deeds.get_or_insert(transfer.parcel, []).push(transfer)
    }

    titles.apply(transfer)
  }

  deeds
}

pub proof fn deeds_only_grow(
  opening: Titles,
  start: [Transfer],
  history: [Transfer],
  parcel: Text,
) {
  decreases history.size
  claim if start.is_prefix_of(history) {
    deeds_after(opening, start, parcel).is_prefix_of(deeds_after(opening, history, parcel))
  }

  if start.size < history.size {
    deeds_only_grow(opening, start, history[..history.size - 1], parcel)
  }
}
