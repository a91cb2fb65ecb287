import ./builders { award, mill, sale }

// Ada owns the mill at first.
fn after(transfers: [Transfer]) -> Titles { replay(mill(:owned("ada")), transfers) }

test "a parcel passes along a line of sales" {
  titles = after([sale(1, "ada", "bo"), sale(2, "bo", "cy")])
  expect titles.owners["mill"] == :owned("cy")
  expect titles.outcomes.values() == [:applied, :applied]
}

test "transfers count in the order of the history, and not of their numbers" {
  titles = after([sale(2, "ada", "cy"), sale(1, "ada", "bo")])
  expect titles.owners["mill"] == :owned("cy") and titles.outcomes[1] == :refused(:not_owner)
}

test "a parcel that's sold twice goes to the first buyer" {
  titles = after([sale(1, "ada", "bo"), sale(2, "ada", "cy")])
  expect titles.owners["mill"] == :owned("bo")
  expect titles.outcomes.values() == [:applied, :refused(:not_owner)]
}

test "an old transfer can't be used again once the seller has the parcel back" {
  sold = sale(1, "ada", "bo")
  refused = sale(2, "ada", "cy")
  expect after([sold, refused, sale(3, "bo", "ada"), sold, refused]).owners["mill"] == :owned("ada")
}

test "a transfer can't create a parcel" {
  titles = after([Transfer { number: 1, parcel: "moon", kind: :sale("ada"), buyer: "bo" }])
  expect titles.owners.keys() == ["mill"]
  expect titles.outcomes[1] == :refused(:not_owner)
}

fn after_dispute(transfers: [Transfer], inquiry_line: Int = 0) -> Titles {
  replay(mill(:disputed(["bo", "cy"], inquiry_line)), transfers)
}

test "a disputed parcel can't be sold, or awarded to an outsider" {
  titles = after_dispute([sale(1, "bo", "cy"), sale(2, "ada", "bo"), award(3, "ada")])
  expect titles.owners["mill"] == :disputed(["bo", "cy"], 0)
  expect titles.outcomes.values()
    == [:refused(:not_owner), :refused(:not_owner), :refused(:not_claimant)]
}

test "the first award to a claimant ends the dispute" {
  titles = after_dispute([award(1, "cy"), award(2, "bo"), sale(3, "cy", "dev")])
  expect titles.owners["mill"] == :owned("dev")
  expect titles.outcomes.values() == [:applied, :refused(:not_disputed), :applied]
}

test "an award from before the dispute is refused for that, whoever it's to" {
  titles = after_dispute([award(4, each("ada", "bo")), award(6, "cy")], inquiry_line: 5)
  expect titles.outcomes.values() == [:refused(:too_early), :applied]
}

test "a parcel that has an owner can't be awarded, even to that owner" {
  titles = after([award(1, each("ada", "bo"))])
  expect titles.owners["mill"] == :owned("ada") and titles.outcomes[1] == :refused(:not_disputed)
}

test "a transfer that the opening titles have decided isn't decided again" {
  opening = after([sale(1, "ada", "bo"), sale(2, "ada", "cy"), sale(3, "bo", "ada")])
  expect replay(opening, [sale(1, "ada", "bo"), sale(2, "ada", "cy")]) == opening
}
