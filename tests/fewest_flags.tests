// Checks that a body without loops gets a flag only if it can't do without one.
//
// The model works on the flow graph, and not on the tree. Two bodies that copy nothing behave alike
// only if they have the same graph. So a flag is avoidable exactly when the graph could have come
// from sequences, branches, `and` and `or`, which is when undoing those leaves a single node.

import exits { Statement }
import random
import ./notation { Tree, parse, show }

// A statement has one next node, and a test has two.
type Graph = Map<Int, Set<Int>>

const end = -1

// Adds the block's nodes, and returns the first.
fn add_block(edit graph: Graph, block: Tree, after: Int) -> Int {
  var next = after
  for _, statement in reverse block {
    targets = match statement {
      :jump(_) => {
        next = end
        continue
      }
      :return_value(_) => [end, end]
      :branch(_, then, otherwise) => [
        add_block(edit graph, then, next),
        add_block(edit graph, otherwise, next),
      ]
      else => [next, next]
    }

    next = graph.size
    graph[next] = Set.of(targets)
  }

  next
}

fn reachable_graph(tree: Tree) -> Graph {
  var all = Graph(), reached = Graph()
  var waiting: List<Int> = [add_block(edit all, tree, end)]
  while waiting.pop() is some(node) {
    if node == end or reached.has(node) { continue }
    reached[node] = all[node]
    waiting.extend(all[node].keys())
  }

  reached
}

// Folds one node into the only node that leads to it. Returns false if there's none to fold.
fn fold_one(edit graph: Graph) -> Bool {
  for outer in graph.keys() {
    for inner in graph[outer].keys() {
      if inner == end or graph.count((_, targets) => targets.has(inner)) > 1 { continue }

      others = graph[outer].difference(Set.of([inner]))
      is_sequence = graph[outer].size == 1 and graph[inner].size == 1

      // This is an `if` with no else, or else the second test of an `and` or an `or`.
      rejoins = graph[inner].has_any(others)
      is_else = graph[inner].size == 1
        and others.any(
          other => graph.get(other) == graph[inner]
            and graph.count((_, targets) => targets.has(other)) == 1
        )
      if is_sequence or rejoins or is_else {
        graph[outer] = graph[inner].union(others)
        _ = graph.swap_remove(inner)
        if is_else {
          // The other arm can only be folded as a statement, so it's done at once.
          other = others.keys()[0]
          graph[outer] = graph[other]
          _ = graph.swap_remove(other)
        }

        return true
      }
    }
  }

  false
}

fn needs_flag(tree: Tree) -> Bool {
  var graph = reachable_graph(tree)
  while fold_one(edit graph) {}
  graph.size > 1
}

expect not needs_flag(parse(`if a { x } else { y } if b { if c { return } } z`))
expect needs_flag(parse(`if a { x if b { return } } y`))
expect needs_flag(parse(`if a { if b { return } } else { if c { return } } x`))

// Returns a block with this many statements and tests, and returns scattered through it.
fn random_block(edit rng: random.Rng, size: Int) -> Tree {
  var block: Tree = [], left = size
  while left > 0 {
    inside = rng.below(left)
    left -= inside + 1
    if inside == 0 and rng.chance(0.4) {
      block.push(:action("x"))
    } else {
      in_then = if rng.chance(0.5) { inside } else { rng.between(0, inside) }
      block.push(
        :branch(
          :test("a"),
          random_block(edit rng, in_then),
          random_block(edit rng, inside - in_then),
        )
      )
    }
  }

  if rng.chance(0.3) {
    block.push(if rng.chance(0.8) { :jump(:exit_function) } else { :return_value("v") })
  }

  block
}

test "a body without loops gets a flag exactly when it needs one" {
  var rng = random.new(1), flagged = 0
  for round in 0..30_000 {
    tree = random_block(edit rng, 3 + round % 7)
    has_flag = show(exits.single_exit(tree)).contains("flag")
    if has_flag != needs_flag(tree) { panic("the flag is wrong for {show(tree)}") }
    if has_flag { flagged += 1 }
  }

  // Both answers have to be common, or the comparison would show little.
  expect 3000 < flagged < 27_000
}
