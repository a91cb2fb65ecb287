// The votes that one office has received, and the weight behind each link.
import ./offices { OfficeId, Roster }
import ./votes { Link, Vote }

pub type Tally {
  pub readonly roster: Roster,
  pub readonly votes: Map<(OfficeId, Link), Vote> = Map(),
  support: Map<Link, Int> = Map(),
}
  claim every key, vote in @votes { key == (vote.office, vote.link) }
  claim every _, vote in @votes { vote.office < @roster.offices.size }
  // Each office counts once toward a link, by its weight.
  claim every link: Link {
    (@support.get(link) else 0) == weight_for(@roster, @votes, link)
  }

pub fn Tally.new(take roster: Roster) -> Tally { Tally { roster } }

pub spec fn has_voted(tally: Tally, office: OfficeId, link: Link) -> Bool {
  tally.votes.has((office, link))
}

// `whole` has every vote that `part` has.
pub spec fn includes(whole: Tally, part: Tally) -> Bool {
  whole.roster == part.roster and every office: OfficeId, link: Link {
    if has_voted(part, office, link) { has_voted(whole, office, link) }
  }
}

// The weight of the offices that voted for a link.
pub spec fn weight_for(roster: Roster, votes: Map<(OfficeId, Link), Vote>, link: Link) -> Int {
  offices.weight_of(roster, office => votes.has((office, link)))
}

pub spec fn is_backed(tally: Tally, link: Link) -> Bool {
  quorum = tally.roster.quorum
  quorum.denominator * weight_for(tally.roster, tally.votes, link)
    >= quorum.numerator * tally.roster.total
}

pub fn Tally.has_quorum(self, link: Link) -> Bool {
  claim result == is_backed(self, link)

  @roster.is_quorum(@support.get(link) else 0)
}

// Ignores a vote that it has already, or that's from an office which isn't on the roster.
pub fn Tally.add(edit self, vote: Vote) {
  spec is_member = vote.office < (old @roster).offices.size
  claim @roster == old @roster
  claim if is_backed(old self, vote.link) { is_backed(self, vote.link) }
  claim every link: Link {
    link == vote.link or is_backed(self, link) == is_backed(old self, link)
  }

  claim every office: OfficeId, link: Link {
    @votes.has((office, link))
      == ((old @votes).has((office, link))
        or (is_member and (office, link) == (vote.office, vote.link)))
  }

  office = @roster.offices.get(vote.office) else return
  if @votes.has((vote.office, vote.link)) { return }
  @votes[(vote.office, vote.link)] = vote
  @support.get_or_insert(vote.link, 0) += office.weight
  proof vote_adds_its_weight(@roster, old @votes, @votes, vote.office, vote.link)
}

pub fn Tally.votes_by(self, office: OfficeId) -> List<Vote> {
  claim every vote in result { vote.office == office and @votes.has((office, vote.link)) }
  claim every key, vote in @votes { key.0 != office or result.has(vote) }

  var cast = List<Vote>()
  for _, vote in @votes {
    if vote.office == office { cast.push(vote) }
  }

  cast
}

proof fn vote_adds_its_weight(
  roster: Roster,
  earlier: Map<(OfficeId, Link), Vote>,
  later: Map<(OfficeId, Link), Vote>,
  office: OfficeId,
  link: Link,
) {
  require office < roster.offices.size and not earlier.has((office, link))
  require every key: (OfficeId, Link) {
    later.has(key) == (earlier.has(key) or key == (office, link))
  }

  claim weight_for(roster, later, link)
    == weight_for(roster, earlier, link) + roster.offices[office].weight
  claim every other: Link {
    other == link or weight_for(roster, later, other) == weight_for(roster, earlier, other)
  }
}
