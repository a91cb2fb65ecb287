// Why the combined record shows every conflict, and why comparing neighbors in order of height
// finds the lowest. Nothing here runs.
part of audit

proof fn conflicts_are_accountable(whole: Record, roster: Roster, records: [Record]) {
  require is_drawn_from(whole, roster, records)
  require every record in records { covers(whole, record) }
  claim every ours: Record, theirs: Record, pair: Conflict {
    if is_drawn_from(ours, roster, records)
        and is_drawn_from(theirs, roster, records)
        and is_conflict(ours, theirs, pair) {
      safety.a_third_offended(whole.tally)
    }
  } by {
    safety.finality_is_accountable(whole.tally, ours, pair.low, theirs, pair.high)
  }
}

proof fn conflicts_carry_over(whole: Record, roster: Roster, records: [Record]) {
  require is_drawn_from(whole, roster, records)
  require every record in records { covers(whole, record) }
  claim every ours: Record, theirs: Record, pair: Conflict {
    if has_no_collision(records)
        and is_drawn_from(ours, roster, records)
        and is_drawn_from(theirs, roster, records)
        and is_conflict(ours, theirs, pair) {
      is_conflict(whole, whole, pair)
    }
  } by {
    combined.finality_carries_over(whole, ours, pair.low)
    combined.finality_carries_over(whole, theirs, pair.high)
    justified_is_rooted(theirs, pair.high)
    if descends(whole.tree, pair.high, pair.low) {
      chain.descent_is_shared(whole.tree, theirs.tree, pair.high, pair.low)
    }
  }
}

// Each of the first `count` is built on the one before it.
spec fn is_line(tree: Tree, finals: [CheckpointId], count: Int) -> Bool {
  every at in 1..min(count, finals.size) { descends(tree, finals[at], finals[at - 1]) }
}

proof fn line_descends(tree: Tree, finals: [CheckpointId], low: Size, high: Size) {
  require is_line(tree, finals, high + 1) and low <= high < finals.size
  decreases high
  claim descends(tree, finals[high], finals[low])

  if low < high {
    line_descends(tree, finals, low, high - 1)
    chain.descent_is_transitive(tree, finals[low], finals[high - 1], finals[high])
  }
}

// If the lowest `count` final checkpoints form a line, no conflict is below the next one.
proof fn conflicts_are_past_the_line(record: Record, finals: [CheckpointId], count: Size) {
  require every id, _ in record.standing.finalized { finals.has(id) }
  require every j in 0..finals.size {
    every i in 0..j { finals[i].height <= finals[j].height }
  }

  require is_line(record.tree, finals, count)
  claim every pair: Conflict {
    if is_conflict(record, record, pair) {
      count < finals.size and finals[count].height <= pair.high.height
    }
  } by {
    justified_is_rooted(record, pair.low)
    if finals.find(pair.low) is some(i)
        and finals.find(pair.high) is some(j)
        and max(i, j) < count {
      line_descends(record.tree, finals, min(i, j), max(i, j))
    }
  }
}
