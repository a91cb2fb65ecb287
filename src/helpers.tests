// Helpers that several test files share.
import ./offices { Office, Roster, Weight }

// The offices are named o0, o1 and so on.
pub fn roster_of(weights: [Weight]) -> Roster {
  var roster = Roster()
  for id, weight in weights { roster.add(Office { name: "o{id}", weight }) }
  roster
}
