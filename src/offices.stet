// The district offices, how much each one's vote weighs, and how much weight a link needs.

// An office's position in the roster.
pub type OfficeId = Size

pub type Weight = Int where it >= 0  // Only an expelled office weighs nothing.
pub data Office { name: Text, weight: Weight }

// The share of the total weight that a link needs. With less than two-thirds, a conflict could name
// less than a third of the weight (src/safety.stet).
pub data Quorum { numerator: Int, denominator: Int }
  where 0 < @numerator <= @denominator and 3 * i128(@numerator) >= 2 * i128(@denominator)

pub const two_thirds = Quorum { numerator: 2, denominator: 3 }

pub type Roster {
  pub readonly offices: List<Office> = [],
  pub readonly total: Int = 0,
  pub readonly quorum: Quorum = two_thirds,
  pub readonly rounds_before: Size = 0,  // How many had been played when it came into force.
}
  claim @total == @offices.sum(office => office.weight)

pub data TooHeavy {}

pub fn Roster.new() -> Roster { Roster {} }

// Fails if the total weight wouldn't fit in an Int.
pub fn Roster.add(edit self, take office: Office) {
  @total = @total.checked_add(office.weight) else fail TooHeavy {}
  @offices.push(office)
}

pub fn Roster.set_quorum(edit self, quorum: Quorum) { @quorum = quorum }

// The roster that's in force after an expulsion. The expelled keep their places, since a
// checkpoint's hash covers its proposer's position.
pub fn Roster.without(self, expelled: [OfficeId], rounds_before: Size) -> Roster {
  claim result.rounds_before == rounds_before and is_without(result, self, id => expelled.has(id))

  offices = List.filled_by(@offices.size, id => {
    if expelled.has(id) { Office { ..@offices[id], weight: 0 } } else { @offices[id] }
  })

  Roster { total: offices.sum(office => office.weight), offices, quorum: @quorum, rounds_before }
}

pub fn Roster.find(self, name: Str) -> OfficeId? {
  @offices.find_where(office => office.name == name)
}

pub fn Roster.is_quorum(self, weight: Int) -> Bool {
  claim result == (@quorum.denominator * weight >= @quorum.numerator * @total)

  i128(@quorum.denominator) * i128(weight) >= i128(@quorum.numerator) * i128(@total)
}

// The total weight of some of the offices.
pub spec fn weight_of(roster: Roster, is_counted: fn(OfficeId) -> Bool) -> Int {
  range_list(0, roster.offices.size)
    .sum(id => if is_counted(id) { roster.offices[id].weight } else { 0 })
}

// The two rosters have the same quorum and offices, except that the expelled weigh nothing in the
// later one.
pub spec fn is_without(later: Roster, earlier: Roster, is_expelled: fn(OfficeId) -> Bool) -> Bool {
  later.quorum == earlier.quorum
    and later.offices.size == earlier.offices.size
    and every id, office in earlier.offices {
      later.offices[id].name == office.name
        and later.offices[id].weight == if is_expelled(id) { 0 } else { office.weight }
    }
}
