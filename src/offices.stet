// The district offices, and how much each one's vote weighs.

// An office's position in the roster.
pub type OfficeId = Size

pub type Weight = Int where it >= 1
pub data Office { name: Text, weight: Weight }

pub type Roster { pub readonly offices: List<Office> = [], pub readonly total: Int = 0 }
  claim @total == @offices.sum(office => office.weight)

pub data TooHeavy {}

pub fn Roster.new() -> Roster { Roster {} }

// Fails if the total weight wouldn't fit in an Int.
pub fn Roster.add(edit self, take office: Office) {
  @total = @total.checked_add(office.weight) else fail TooHeavy {}
  @offices.push(office)
}

pub fn Roster.find(self, name: Str) -> OfficeId? {
  @offices.find_where(office => office.name == name)
}

pub fn Roster.is_two_thirds(self, weight: Int) -> Bool {
  claim result == (3 * weight >= 2 * @total)

  3 * i128(weight) >= 2 * i128(@total)
}

// The total weight of some of the offices.
pub spec fn weight_of(roster: Roster, is_counted: fn(OfficeId) -> Bool) -> Int {
  range_list(0, roster.offices.size)
    .sum(id => if is_counted(id) { roster.offices[id].weight } else { 0 })
}
