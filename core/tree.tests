import random
import ./summary { Weights }

// Orders of arrival that tend to unbalance a tree, or to give it ties.
type Layout = scattered | along_a_line | one_spot | small_grid | spreading_out

fn entry_for(layout: Layout, id: Int, edit rng: random.Rng) -> Entry {
  (x, y) = match layout {
    :scattered => (rng.float() * 100.0, rng.float() * 100.0)
    :along_a_line => (F64(id), 0.0)
    :one_spot => (if rng.chance(0.5) { 0.0 } else { -0.0 }, 5.0)
    :small_grid => (F64(rng.below(3)), F64(rng.below(3)))
    :spreading_out => (1.02.powi(id), -(1.02.powi(id)))
  }

  var weights = Weights()
  for _ in 0..rng.below(4) { weights[u32(rng.below(30))] = F64(rng.below(9)) }
  Entry { id, position: Position { x, y }, weights }
}

// Checks the shape and the summary of every node, and returns the entries beneath this one.
fn checked_entries(node: Node) -> List<Entry> {
  var all = List<Entry>()
  match node.contents {
    :leaf(entries) => {
      expect entries.size <= leaf_capacity
      all.extend(entries)
    }
    :fork(cuts, children) => for at, child in children {
      expect child.size * 2 <= node.size
      entries = checked_entries(child)
      expect entries.all(entry => cuts.child_for(entry.position, entry.id) == at)
      all.append(entries)
    }
  }

  expect node.size == all.size
  expect node.summary == exact_summary(all)
  all
}

// A summary that's too wide would give right answers slowly, so the tests ask for the tightest.
fn exact_summary(entries: [Entry]) -> Summary {
  least_id = entries.map(entry => entry.id).min() else return Summary.empty()
  xs = entries.map(entry => entry.position.x).sorted()
  ys = entries.map(entry => entry.position.y).sorted()
  var weights = Weights()
  for entry in entries {
    for term, weight in entry.weights {
      if weight >= (weights.get(term) else 0.0) { weights[term] = weight }
    }
  }

  low = Position { x: xs[0], y: ys[0] }
  high = Position { x: xs[xs.size - 1], y: ys[ys.size - 1] }
  Summary { area: Area { low, high }, least_id, weights }
}

test "a growing tree keeps its entries, its balance and exact summaries" {
  layout = each(Layout.all)
  var rng = random.new(1), tree = Node.empty(), model = List<Entry>()
  for id in 0..800 {
    entry = entry_for(layout, id, edit rng)
    model.push(entry)
    tree.insert(entry)
    if id % 47 == 0 {
      expect checked_entries(tree).sorted_by(each => each.id) == model
    }
  }
}

test "a tree stays in shape while it's thinned, refilled and emptied" {
  layout = each(Layout.all)
  is_oldest_first = each(true, false)
  var rng = random.new(2), tree = Node.empty(), model = List<Entry>(), next_id = 0
  for target in [500, 100, 400, 0] {
    while model.size != target {
      // Four steps in five go toward the target.
      if model.is_empty() or rng.chance(0.8) == (model.size < target) {
        model.push(entry_for(layout, next_id, edit rng))
        tree.insert(model[model.size - 1])
        next_id += 1
      } else {
        entry = model.remove(if is_oldest_first { 0 } else { rng.below(model.size) })
        expect tree.remove(entry.position, entry.id) == entry
        expect tree.remove(entry.position, entry.id) is none
      }

      if rng.chance(0.03) {
        expect checked_entries(tree).sorted_by(each => each.id) == model
      }
    }
  }

  expect tree.contents is :leaf([]) and tree.summary == Summary.empty()
}
