// The district offices, and how much each one's vote weighs.

// An office's position in the roster.
pub type OfficeId = Size

pub type Weight = Int where it >= 0  // Only an expelled office weighs nothing.
pub data Office { name: Text, weight: Weight }

pub type Roster {
  pub readonly offices: List<Office> = [],
  pub readonly total: Int = 0,
  pub readonly since: Size = 0,  // How many rounds had been played when it came into force.
}
  claim @total == @offices.sum(office => office.weight)

pub data TooHeavy {}

pub fn Roster.new() -> Roster { Roster {} }

// Fails if the total weight wouldn't fit in an Int.
pub fn Roster.add(edit self, take office: Office) {
  @total = @total.checked_add(office.weight) else fail TooHeavy {}
  @offices.push(office)
}

// The roster that's in force after an expulsion. The expelled keep their places, since a
// checkpoint's hash covers its proposer's position.
pub fn Roster.without(self, expelled: [OfficeId], since: Size) -> Roster {
  claim result.since == since and is_without(result, self, id => expelled.has(id))

  offices = List.filled_by(@offices.size, id => {
    if expelled.has(id) { Office { ..@offices[id], weight: 0 } } else { @offices[id] }
  })

  Roster { total: offices.sum(office => office.weight), offices, since }
}

pub fn Roster.find(self, name: Str) -> OfficeId? {
  @offices.find_where(office => office.name == name)
}

pub fn Roster.is_two_thirds(self, weight: Int) -> Bool {
  claim result == (3 * weight >= 2 * @total)

  3 * i128(weight) >= 2 * i128(@total)
}

// The total weight of some of the offices.
pub spec fn weight_of(roster: Roster, is_counted: fn(OfficeId) -> Bool) -> Int {
  range_list(0, roster.offices.size)
    .sum(id => if is_counted(id) { roster.offices[id].weight } else { 0 })
}

// The two rosters have the same offices, except that the expelled weigh nothing in the later one.
pub spec fn is_without(later: Roster, earlier: Roster, is_expelled: fn(OfficeId) -> Bool) -> Bool {
  later.offices.size == earlier.offices.size and every id, office in earlier.offices {
    later.offices[id].name == office.name
      and later.offices[id].weight == if is_expelled(id) { 0 } else { office.weight }
  }
}
