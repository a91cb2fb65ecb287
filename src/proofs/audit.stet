// Why comparing neighbors in order of height finds the lowest conflict. Nothing here runs.
part of audit

spec fn is_listed(finals: [Finality], id: CheckpointId) -> Bool {
  any finality in finals { finality.id == id }
}

spec fn lists_finals(finals: [Finality], record: Record) -> Bool {
  every id, _ in record.standing.finalized { is_listed(finals, id) }
}

// Each of the first `count` is built on the one before it, in its own record.
spec fn is_line(records: [Record], finals: [Finality], count: Int) -> Bool {
  every at in 1..min(count, finals.size) {
    records.get(finals[at].record) is some(record)
      and descends(record.tree, finals[at].id, finals[at - 1].id)
  }
}

// A record that has the history of one checkpoint in a line finds all the earlier ones in it.
proof fn line_descends(records: [Record], finals: [Finality], holder: Size, low: Size, high: Size) {
  require has_no_collision(records) and is_line(records, finals, high + 1)
  require holder < records.size and low <= high < finals.size
  require descends(records[holder].tree, finals[high].id, genesis)
  decreases high
  claim descends(records[holder].tree, finals[high].id, finals[low].id)

  if low < high {
    (tree, top, below) = (records[holder].tree, finals[high], finals[high - 1])
    chain.descent_is_shared(records[top.record].tree, tree, top.id, below.id)
    line_descends(records, finals, holder, low, high - 1)
    chain.descent_is_transitive(tree, finals[low].id, below.id, top.id)
  }
}

// If the lowest `count` final checkpoints form a line, no conflict is below the next one.
proof fn conflicts_are_past_the_line(records: [Record], finals: [Finality], count: Size) {
  require every record in records { lists_finals(finals, record) }
  require every j in 0..finals.size {
    every i in 0..j { finals[i].id.height <= finals[j].id.height }
  }

  require is_line(records, finals, count)
  claim every low: Finality, high: Finality {
    if has_no_collision(records) and is_conflict(records, low, high) {
      count < finals.size and finals[count].id.height <= high.id.height
    }
  } by {
    justified_is_rooted(records[low.record], low.id)
    justified_is_rooted(records[high.record], high.id)
    if finals.find_where(each => each.id == low.id) is some(i)
        and finals.find_where(each => each.id == high.id) is some(j)
        and max(i, j) < count {
      if i <= j {
        line_descends(records, finals, high.record, i, j)
      } else {
        line_descends(records, finals, low.record, j, i)
      }
    }
  }
}
