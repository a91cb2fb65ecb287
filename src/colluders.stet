// What the colluding offices do. They tell each side what it wants to hear, and only ever vote.
import ./network { Side }
import ./offices { OfficeId }
import ./votes { Link, SigningKey, Vote }

pub type Colluders { keys: Map<OfficeId, SigningKey> = Map() }
  claim every office, key in @keys { key.office == office }

// Whether they have this office's key.
pub spec fn Colluders.has(self, office: OfficeId) -> Bool { @keys.has(office) }

pub fn Colluders.new() -> Colluders { Colluders {} }

pub fn Colluders.add(edit self, take key: SigningKey) {
  office = key.office
  @keys[office] = key
}

// The expelled lose their keys, so they can't vote again.
pub fn Colluders.expel(edit self, accused: [OfficeId]) {
  claim every office: OfficeId {
    @has(office) == ((old self).has(office) and not accused.has(office))
  }

  @keys.retain((office, _) => not accused.has(office))
}

// Each colluder on the side backs every link that an honest office there voted for, whatever it has
// signed before. `voters` has one such office for each link, which is handed the vote to pass on.
pub fn Colluders.back(self, side: Side, voters: Map<Link, OfficeId>, hand: fn(OfficeId, Vote)) {
  for office in side {
    key = @keys.get(office) else continue
    for link, voter in voters { hand(voter, key.sign(link)) }
  }
}
