// A scenario: the offices, parcels and quorum, and then what happens.
part scenario/parser

import ./network { Percent, Side }
import ./offices { Office, OfficeId, Quorum, Roster }
import ./pool { Lodging }
import ./titles { Title, Transfer }
import ./unseen { Misleading, People }

pub type Step =
  | lodge(office: OfficeId, position: Size)  // The position is in the scenario's `lodgings`.
  | partition(List<Side>)  // An honest office is on one side, and a colluder on any number.
  | loss(Percent)
  | rounds(Int)
  | inquiry(line: Int)

// Only `parse` makes one.
pub type Scenario {
  pub readonly roster: Roster = Roster(),
  pub readonly colluders: Set<OfficeId> = Set(),
  pub readonly owners: Map<Text, Title> = Map(),
  pub readonly steps: List<Step> = [],
  pub readonly lodgings: List<Lodging> = [],  // In the order of their lines.
}

pub fn Scenario.everyone(self) -> Side { List.filled_by(@roster.offices.size, office => office) }

pub fn Scenario.honest_offices(self) -> Side { @without_colluders(@everyone()) }

pub fn Scenario.without_colluders(self, side: Side) -> Side {
  side.filter(office => not @colluders.has(office))
}

pub fn Scenario.lodged_before(self, line: Int) -> [Lodging] {
  @lodgings[..@lodgings.partition_point(lodging => lodging.transfer.number < line)]
}
