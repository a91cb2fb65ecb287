import ./builders { award, mill, sale }

// Ada owns the mill at first, and the inquiry is at line 9.
fn settled(histories: [List<Transfer>]) -> Titles {
  settle(mill(:owned("ada")), histories, line: 9)
}

test "a double sale leaves both buyers as claimants, in byte order" {
  titles = settled([[sale(1, "ada", "bo")], [sale(2, "ada", "Cy")], [sale(3, "ada", "bo")]])
  expect titles.owners["mill"] == :disputed(["Cy", "bo"], 9)
}

test "a history that has only fallen behind makes no claimant" {
  (first, second) = (sale(1, "ada", "bo"), sale(2, "bo", "cy"))
  expect settled([[], [first, sale(3, "ada", "dev")], [first, second]]).owners["mill"]
    == :owned("cy")
}

test "histories that end with one buyer make no dispute" {
  titles = settled([[sale(1, "ada", "bo"), sale(2, "bo", "cy")], [sale(3, "ada", "cy")]])
  expect titles.owners["mill"] == :owned("cy")
}

test "two lodgings of one sale are different deeds" {
  titles = settled([[sale(1, "ada", "bo")], [sale(2, "ada", "bo"), sale(3, "bo", "cy")]])
  expect titles.owners["mill"] == :disputed(["bo", "cy"], 9)
}

test "the last buyer is the last to get the parcel, whatever the order of the lines" {
  expect settled([[sale(2, "ada", "bo"), sale(1, "bo", "cy")]]).owners["mill"] == :owned("cy")
}

test "a dispute lasts until an award, and rival awards make another" {
  opening = mill(:disputed(["bo", "cy", "dev"], 0))
  expect settle(opening, [[award(1, "ada")], [sale(2, "bo", "cy")]], 9).owners == opening.owners
  expect settle(opening, [[], [award(1, "bo")]], 9).owners["mill"] == :owned("bo")
  expect settle(opening, [[award(1, "dev")], [award(2, "bo")]], 9).owners["mill"]
    == :disputed(["bo", "dev"], 9)
}

test "a transfer is done if it took effect in any history, and otherwise stays refused" {
  (first, second) = (sale(1, "ada", "bo"), sale(2, "ada", "cy"))
  outcomes = settled([[first, second], [second, first, sale(3, "bo", "dev")]]).outcomes
  expect outcomes.keys() == [1, 2, 3]
    and outcomes.values() == [:applied, :applied, :refused(:not_owner)]
}

test "an award that's refused in several histories gets the first of their reasons" {
  refused = each(award(1, "bo"), award(4, "ada"))
  var histories: List<List<Transfer>> = [[refused], [award(3, "cy"), refused]]
  if each(false, true) { histories.reverse() }
  titles = settle(mill(:disputed(["bo", "cy"], 2)), histories, 9)
  expect titles.outcomes[refused.number] == :refused(:not_disputed)
}
