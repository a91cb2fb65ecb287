// Puts a simulation into words: its inquiries, the final titles, any conflict, and the evidence.
import unicode
import ./audit { Audit }
import ./chain { CheckpointId }
import ./evidence { Accusation }
import ./offices { OfficeId, Roster }
import ./scenario { Scenario }
import ./simulation { Inquiry, Simulation }
import ./titles { Refusal, Title, Titles, Transfer }
import ./votes { Vote }

pub fn render(scenario: Scenario, simulation: Simulation, audit: Audit) -> Text {
  // Offices whose histories end at the same checkpoint have the same titles, and share a section.
  var groups = Map<CheckpointId, List<OfficeId>>()
  for office, node in simulation.nodes { groups.get_or_insert(node.head, []).push(office) }

  var shown = Set.of(groups.keys() + checkpoints_in(audit))
  for inquiry in simulation.inquiries { shown.extend(checkpoints_in(inquiry.findings)) }

  var sections = simulation.inquiries.map(inquiry => inquiry_section(inquiry, shown))
  sections += groups.map((head, group) => {
    titles = simulation.nodes[group[0]].titles(simulation.opening)
    "Final titles at {names(scenario.roster, group)} (checkpoint {head.label(shown)})\n"
      + owner_lines(titles)
      + unapplied_lines(scenario, titles)
  })

  sections.push(conflict_section(audit, shown))
  sections.push(evidence_section(simulation.roster, audit, shown))
  sections.join("\n")
}

// Every checkpoint that an audit names.
fn checkpoints_in(audit: Audit) -> List<CheckpointId> {
  var ids = List<CheckpointId>()
  if audit.conflict is some(conflict) { ids.extend([conflict.low, conflict.high]) }
  for _, accusation in audit.accusations {
    for vote in [accusation.first, accusation.second] {
      ids.extend([vote.link.source, vote.link.target])
    }
  }

  ids
}

// One line on how far the honest offices have got, with those that agree named together.
pub fn progress(roster: Roster, simulation: Simulation) -> Text {
  var groups = Map<(CheckpointId, CheckpointId), List<OfficeId>>()
  for office, node in simulation.nodes {
    groups.get_or_insert((node.anchor, node.head), []).push(office)
  }

  shown = Set.of(groups.keys().flat_map(((anchor, head)) => [anchor, head]))
  views = groups.map(((anchor, head), group) => {
    "justified {anchor.label(shown)}, final {head.label(shown)} at {names(roster, group)}"
  })

  "round {simulation.round}: {views.join(" | ")}"
}

fn names(roster: Roster, group: [OfficeId]) -> Text {
  group.map(office => roster.offices[office].name).join(", ")
}

fn inquiry_section(inquiry: Inquiry, shown: Set<CheckpointId>) -> Text {
  (roster, findings) = (inquiry.roster, inquiry.findings)
  var section = "Inquiry at line {inquiry.line}\n"
    + conflict_section(findings, shown)
    + evidence_section(roster, findings, shown)
  if findings.accusations.is_empty() { return section }

  section.add("Expelled: {names(roster, findings.accusations.keys())}. ")
  section.add("The total weight is now {roster.total - findings.accused_weight}.\n")
  for dispute in inquiry.disputes {
    section.add("Disputed: {dispute.parcel} ({dispute.claimants.join(", ")})\n")
  }

  section
}

fn owner_lines(titles: Titles) -> Text {
  rows: List<List<Text>> = titles.owners.map((parcel, title) => [parcel, owner_text(title)])
  unicode.format_table(rows, []).lines().map(line => "  {line}\n").join("")
}

fn owner_text(title: Title) -> Text {
  match title {
    :owned(owner) => owner
    :disputed(claimants, _) => "(disputed: {claimants.join(", ")})"
  }
}

// Accounts for each of the scenario's transfers that hasn't changed a title.
fn unapplied_lines(scenario: Scenario, titles: Titles) -> Text {
  var lines = ""
  for lodging in scenario.lodgings {
    transfer = lodging.transfer
    status = match titles.outcomes.get(transfer.number) {
      some(:applied) => continue
      some(:refused(reason)) => "refused, as {reason_text(reason, transfer)}"
      none => "not final here"
    }

    lines.add("  - {describe(transfer)} (line {transfer.number}): {status}\n")
  }

  lines
}

fn reason_text(reason: Refusal, transfer: Transfer) -> Text {
  match reason {
    :not_owner => {
      :sale(seller) = transfer.kind else panic("only a sale is refused for its seller")
      "{seller} wasn't the owner"
    }
    :not_disputed => "{transfer.parcel} wasn't disputed"
    :too_early => "it came before the dispute"
    :not_claimant => "{transfer.buyer} wasn't a claimant"
  }
}

fn describe(transfer: Transfer) -> Text {
  match transfer.kind {
    :sale(seller) => "{transfer.parcel} from {seller} to {transfer.buyer}"
    :award => "{transfer.parcel} awarded to {transfer.buyer}"
  }
}

fn conflict_section(audit: Audit, shown: Set<CheckpointId>) -> Text {
  conflict = audit.conflict else return "No final checkpoints conflict.\n"
  (low, high) = (conflict.low.label(shown), conflict.high.label(shown))
  "CONFLICT: {low} and {high} are both final, on different branches.\n"
}

fn evidence_section(roster: Roster, audit: Audit, shown: Set<CheckpointId>) -> Text {
  if audit.accusations.is_empty() { return "No office is accused.\n" }

  var section = "Evidence\n"
  for id, accusation in audit.accusations {
    office = roster.offices[id]
    section.add("  {office.name} (weight {office.weight}) {charge(accusation)}\n")
    section.add(vote_line(accusation.first, shown) + vote_line(accusation.second, shown))
  }

  section + "The accused hold {audit.accused_weight} of the total weight of {roster.total}.\n"
}

fn charge(accusation: Accusation) -> Text {
  match accusation.offense {
    :double_vote => "voted twice at height {accusation.first.link.target.height}"
    :spanning_vote => "cast a vote that spans another of its own"
  }
}

fn vote_line(vote: Vote, shown: Set<CheckpointId>) -> Text {
  "    {vote.link.source.label(shown)} -> {vote.link.target.label(shown)}\n"
}
