// Why a settlement loses no sale. Nothing here runs.
part of settlement

spec fn lists_deeds(
  rivals: [List<Transfer>],
  opening: Titles,
  histories: [List<Transfer>],
  parcel: Text,
) -> Bool {
  rivals.size == histories.size
    and every at, history in histories { rivals[at] == deeds_after(opening, history, parcel) }
}

proof fn claimants_are_listed(
  rivals: [List<Transfer>],
  opening: Titles,
  histories: [List<Transfer>],
  parcel: Text,
) {
  require lists_deeds(rivals, opening, histories, parcel)
  claim every person: Text {
    is_last_buyer(rivals, person) == is_claimant(opening, histories, parcel, person)
  }
}

// The position of a list that starts with the one at `at`, and that none of the first `count` goes
// beyond.
spec fn furthest(rivals: [List<Transfer>], at: Size, count: Size) -> Size {
  require at < rivals.size and count <= rivals.size
  decreases count
  claim result < rivals.size and rivals[at].is_prefix_of(rivals[result])
  claim every other in 0..count { not is_start(rivals[result], rivals[other]) }

  if count == 0 { return at }
  best = furthest(rivals, at, count - 1)
  if is_start(rivals[best], rivals[count - 1]) { count - 1 } else { best }
}

proof fn a_deed_makes_a_claimant(rivals: [List<Transfer>]) {
  claim every at, deeds in rivals {
    deeds.is_empty() or any person: Text { is_last_buyer(rivals, person) }
  } by {
    longest = rivals[furthest(rivals, at, rivals.size)]
    if longest.last() is some(deed) { prove is_last_buyer(rivals, deed.buyer) }
  }
}

// A deed is also in a list that isn't dropped. There it's either the last, or is followed by a
// sale.
proof fn sale_is_kept(
  rivals: [List<Transfer>],
  opening: Titles,
  histories: [List<Transfer>],
  parcel: Text,
  at: Size,
) {
  require lists_deeds(rivals, opening, histories, parcel) and at < rivals.size

  spec best = furthest(rivals, at, rivals.size)
  claim every step, deed in rivals[at] {
    is_last_buyer(rivals, deed.buyer)
      or is_sold_on(deeds_after(opening, histories[best], parcel), deed)
  } by {
    longest = deeds_after(opening, histories[best], parcel)
    prove longest[step] == deed
  }
}

proof fn sales_are_kept(
  rivals: [List<Transfer>],
  opening: Titles,
  histories: [List<Transfer>],
  parcel: Text,
) {
  require lists_deeds(rivals, opening, histories, parcel)
  claim every at, history in histories {
    every deed in deeds_after(opening, history, parcel) {
      is_last_buyer(rivals, deed.buyer)
        or any other in histories { is_sold_on(deeds_after(opening, other, parcel), deed) }
    }
  } by {
    sale_is_kept(rivals, opening, histories, parcel, at)
  }
}

// A final history is the start of one that was settled, which has all of its deeds.
proof fn final_sales_are_kept(
  settled: Titles,
  opening: Titles,
  whole: Record,
  histories: [List<Transfer>],
) {
  require are_final_histories(whole, histories)
  require every parcel: Text {
    loses_no_sale(settled.owners.get(parcel), opening, histories, parcel)
  }

  claim loses_no_final_sale(settled, opening, whole)

  prove every id: CheckpointId, parcel: Text, deed: Transfer {
    if whole.standing.finalized.has(id)
        and deeds_after(opening, whole.history_of(id), parcel).has(deed) {
      any history in histories { deeds_after(opening, history, parcel).has(deed) }
    }
  } by {
    if histories.find_where(history => whole.history_of(id).is_prefix_of(history)) is some(at) {
      titles.deeds_only_grow(opening, whole.history_of(id), histories[at], parcel)
    }
  }
}
