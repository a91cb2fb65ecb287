// Finds the votes that break a rule.
import ./offices { OfficeId }
import ./tally { Tally, has_voted }
import ./votes { Link, Offense, Vote, clash, is_double, spans }

pub type Accusation {
  pub readonly offense: Offense,
  pub readonly first: Vote,
  pub readonly second: Vote,
}
  // An accusation shows two votes by one office, which are the offense that it names.
  claim @first.office == @second.office
  claim match @offense {
    :double_vote => is_double(@first.link, @second.link)
    :spanning_vote => spans(@first.link, @second.link) or spans(@second.link, @first.link)
  }

pub spec fn is_offender(tally: Tally, office: OfficeId) -> Bool {
  any a: Link, b: Link {
    has_voted(tally, office, a) and has_voted(tally, office, b) and clash(a, b)
  }
}

// Returns one accusation for each office that has broken a rule, in the roster's order.
pub fn accuse(tally: Tally) -> Map<OfficeId, Accusation> {
  claim every office: OfficeId { result.has(office) == is_offender(tally, office) }
  claim every office, accusation in result { shows_votes(accusation, tally, office) }

  var accusations = Map<OfficeId, Accusation>()
  for office in 0..tally.roster.offices.size {
    if accuse_office(tally, office) is some(accusation) { accusations[office] = accusation }
  }

  accusations
}

// Both of the accusation's votes are by this office, and are in the tally.
pub spec fn shows_votes(accusation: Accusation, tally: Tally, office: OfficeId) -> Bool {
  accusation.first.office == office
    and has_voted(tally, office, accusation.first.link)
    and has_voted(tally, office, accusation.second.link)
}

fn accuse_office(tally: Tally, office: OfficeId) -> Accusation? {
  claim if result is some(accusation) { shows_votes(accusation, tally, office) }
  claim (result is not none) == is_offender(tally, office)

  find_offense(tally.votes_by(office))
}

// Searches one office's votes. In order of height, lawful votes never start lower than the one
// before, so if any two are an offense, then so are two neighbors.
fn find_offense(cast: [Vote]) -> Accusation? {
  proved require every a in cast {
    every b in cast { a.office == b.office }
  }

  claim if result is some(accusation) {
    cast.has(accusation.first) and cast.has(accusation.second)
  } else {
    every a in cast {
      every b in cast { not clash(a.link, b.link) }
    }
  }

  sorted = cast.sorted_by(vote => vote.link.target.height)
  for at in 1..sorted.size {
    invariant every j in 0..min(at, sorted.size) {
      every i in 0..j { may_follow(sorted[i].link, sorted[j].link) }
    }

    (first, second) = (sorted[at - 1], sorted[at])
    offense = votes.offense(first.link, second.link) else continue
    return Accusation { offense, first, second }
  }

  none
}

spec fn may_follow(earlier: Link, later: Link) -> Bool {
  earlier == later
    or (earlier.source.height <= later.source.height
      and earlier.target.height < later.target.height)
}
