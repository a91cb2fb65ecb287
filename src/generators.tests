// Draws the tests' random inputs: chains with their votes, quorums and whole scenarios.
import random
import ./builders { votes_for }
import ./chain { Checkpoint, CheckpointId }
import ./model { World }
import ./offices { Quorum, Weight }
import ./votes { Vote }

// A small branching chain, and votes that follow no rule.
pub fn free_for_all(edit rng: random.Rng) -> World {
  weights = List<Weight>.filled_by(rng.between(1, 5), _ => rng.between(1, 4))
  var ids: List<CheckpointId> = [chain.genesis]
  var checkpoints = List<Checkpoint>(), cast = List<Vote>()
  for proposer in 0..8 {
    parent = ids[ids.size - 1 - rng.below(min(ids.size, 3))]
    checkpoint = Checkpoint(parent, proposer, [])

    // Most links come from the parent, or hardly anything would be final.
    for _ in 0..rng.between(1, 2) {
      source = if rng.chance(0.7) { parent } else { ids[rng.below(ids.size)] }
      if source.height >= checkpoint.id.height { continue }
      for office in 0..weights.size {
        if rng.chance(0.7) { cast += votes_for([office], source, checkpoint.id) }
      }
    }

    ids.push(checkpoint.id)
    checkpoints.push(checkpoint)
  }

  World { weights, checkpoints, cast }
}

// The denominator is small, so that a side often holds exactly the quorum.
pub fn random_quorum(seed: Int) -> Quorum {
  var rng = random.new(~seed)  // The scenario is drawn from the seed itself.
  denominator = rng.between(3, 12)
  Quorum { numerator: denominator - rng.below(denominator / 3 + 1), denominator }
}

pub fn with_quorum(quorum: Quorum, scenario: Str) -> Text {
  "quorum {quorum.numerator}/{quorum.denominator}\n{scenario}"
}

fn random_partition(edit rng: random.Rng, is_colluder: [Bool]) -> Text {
  var sides = List<Text>.filled(rng.between(2, 3), "")
  for office, colludes in is_colluder {
    home = rng.below(sides.size)
    for at in 0..sides.size {
      if (if colludes { rng.chance(0.8) } else { at == home }) { sides[at].add(" o{office}") }
    }
  }

  "partition{sides.filter(side => not side.is_empty()).join(" |")}"
}

// The first office is always honest.
pub fn random_scenario(seed: Int) -> Text {
  var rng = random.new(seed), lines: List<Text> = ["parcel mill p0"]
  is_colluder = List.filled_by(rng.between(1, 6), office => office > 0 and rng.chance(0.35))
  for office, colludes in is_colluder {
    lines.push("{if colludes { "colluder" } else { "office" }} o{office} {rng.between(1, 5)}")
  }

  for _ in 0..rng.between(1, 6) {
    lines.push(if rng.chance(0.8) { random_partition(edit rng, is_colluder) } else { "heal" })
    lines.push("loss {[0, 0, 0, 20, 60, 100][rng.below(6)]}")
    office = rng.below(is_colluder.size)
    if not is_colluder[office] {
      lines.push("transfer mill from p{rng.below(3)} to p{rng.below(3)} at o{office}")
    }

    lines.push("rounds {rng.below(5)}")
  }

  lines.join("\n")
}

// Two sides that each need every vote, the colluder's too, and then start to lose messages. The run
// may end with the votes that make a checkpoint final spread over several offices.
pub fn close_scenario(seed: Int) -> Text {
  var rng = random.new(seed)
  size = rng.between(2, 3)
  var lines: List<Text> = ["parcel mill p0", "colluder x {size}", "office south {size}"]
  north = List.filled_by(size, office => "n{office}")
  lines += north.map(name => "office {name} 1")
  rng.shuffle(edit lines)
  lines.push("partition {north.join(" ")} x | south x")
  lines.push("transfer mill from p0 to p1 at n0\ntransfer mill from p0 to p2 at south")
  lines.push("rounds {rng.below(2)}\nloss {rng.between(20, 60)}\nrounds {rng.between(1, 2)}")
  lines.join("\n")
}

// The colluders x, y and z take turns to back both sides. Each outweighs all who are left when the
// one before is expelled, so one conflict can follow another. Each weighs `ratio` times the next,
// and a conflict under a higher quorum takes a higher ratio.
pub fn inquiry_scenario(seed: Int, ratio: Int = 3) -> Text {
  var rng = random.new(seed)
  var honest = List.filled_by(rng.between(2, 4), office => "o{office}")
  var lines: List<Text> = ["parcel mill p0", "parcel barn p0"]
  lines += ["colluder x {2 * ratio * ratio}", "colluder y {2 * ratio}", "colluder z 2"]
  lines += honest.map(name => "office {name} 1")
  rng.shuffle(edit lines)
  for colluder in ["x", "y", "z"] {
    for _ in 0..rng.between(1, 2) {
      rng.shuffle(edit honest)
      sides = honest.chunks(rng.between(1, 2)).map(side => "{side.join(" ")} {colluder}")
      lines.push("partition {sides.join(" | ")}")
      lines.push("loss {[0, 0, 0, 30, 60, 100][rng.below(6)]}")
      for _ in 0..rng.between(1, 14) { lines.push(random_step(edit rng, honest)) }
      lines.push("rounds {[0, 1, 2, 2, 2, 3][rng.below(6)]}")
    }

    if rng.chance(0.85) { lines.push("inquiry") }
  }

  lines.join("\n")
}

fn random_step(edit rng: random.Rng, honest: [Text]) -> Text {
  parcel = if rng.chance(0.8) { "mill" } else { "barn" }
  ending = "to p{rng.below(3)} at {honest[rng.below(honest.size)]}"
  match rng.below(20) {
    0 => "inquiry"
    1..=2 => "rounds 1"
    3..=7 => "award {parcel} {ending}"
    else => "transfer {parcel} from p{[0, 0, 1, 2][rng.below(4)]} {ending}"
  }
}

// A double sale, and then three conflicts that each end in an inquiry. Awards are lodged on both
// sides, and some come too late to be decided before the inquiry.
pub fn award_scenario(seed: Int) -> Text {
  var rng = random.new(seed), lines: List<Text> = ["parcel mill p0", "office o0 1", "office o1 1"]
  lines += ["colluder x 18", "colluder y 6", "colluder z 2"]
  for colluder in ["x", "y", "z"] {
    lines.push("partition o0 {colluder} | o1 {colluder}")
    for side in 0..2 {
      lines.push("transfer mill from p0 to p{rng.below(3)} at o{side}")
    }

    for ending in ["rounds 2", "inquiry"] {
      for _ in 0..rng.below(5) {
        lines.push("award mill to p{rng.below(3)} at o{rng.below(2)}")
      }

      lines.push(ending)
    }
  }

  lines.join("\n")
}

// The mill goes from p0 to p8 by eight sales at one office, while the network keeps changing.
pub fn line_of_sales(seed: Int, has_colluder: Bool) -> Text {
  var rng = random.new(seed), lines: List<Text> = ["parcel mill p0"]
  is_colluder = [false, false, false, has_colluder]
  for office, colludes in is_colluder {
    lines.push("{if colludes { "colluder" } else { "office" }} o{office} {rng.between(1, 5)}")
  }

  home = rng.below(3)
  for seller in 0..8 {
    lines.push(if rng.chance(0.5) { random_partition(edit rng, is_colluder) } else { "heal" })
    lines.push("loss {[0, 0, 20, 60, 100][rng.below(5)]}")
    lines.push("transfer mill from p{seller} to p{seller + 1} at o{home}")
    if rng.chance(0.5) { lines.push(random_partition(edit rng, is_colluder)) }
    lines.push("rounds {rng.below(3)}")
    if rng.chance(0.2) { lines.push("inquiry") }
  }

  lines.join("\n")
}
