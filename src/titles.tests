import ./helpers { sale }

// Ada owns the mill at first.
fn after(transfers: [Transfer]) -> Titles { replay(Map.of_pairs([("mill", "ada")]), transfers) }

test "a parcel passes along a line of sales" {
  titles = after([sale(1, "ada", "bo"), sale(2, "bo", "cy")])
  expect titles.owners["mill"] == "cy"
  expect titles.outcomes.values() == [:applied, :applied]
}

test "transfers count in the order of the history, and not of their numbers" {
  titles = after([sale(2, "ada", "cy"), sale(1, "ada", "bo")])
  expect titles.owners["mill"] == "cy" and titles.outcomes[1] == :refused
}

test "a parcel that's sold twice goes to the first buyer" {
  titles = after([sale(1, "ada", "bo"), sale(2, "ada", "cy")])
  expect titles.owners["mill"] == "bo"
  expect titles.outcomes.values() == [:applied, :refused]
}

test "an old transfer can't be used again once the seller has the parcel back" {
  sold = sale(1, "ada", "bo")
  refused = sale(2, "ada", "cy")
  expect after([sold, refused, sale(3, "bo", "ada"), sold, refused]).owners["mill"] == "ada"
}

test "a transfer can't create a parcel" {
  titles = after([Transfer { number: 1, parcel: "moon", seller: "ada", buyer: "bo" }])
  expect titles.owners.keys() == ["mill"]
  expect titles.outcomes[1] == :refused
}
