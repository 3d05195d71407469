// Checks that a body without loops gets a flag only if it can't do without one.
//
// The model works on the flow graph, and not on the tree. Two bodies that copy nothing behave alike
// only if they have the same graph. So a flag is avoidable exactly when the graph could have come
// from sequences, branches, `and` and `or`, which is when undoing those leaves a single node.

import exits { Condition }
import ./notation { Tree, parse, show }
import ./samples { dense_tree }

// A statement has one next node, and a test has two.
type Graph = Map<Int, Set<Int>>

const end = -1

// Adds the block's nodes, and returns the first.
fn add_block(edit graph: Graph, block: Tree, after: Int) -> Int {
  var next = after
  for _, statement in reverse block {
    next = match statement {
      :jump(_) => end
      :return_value(_) => add_node(edit graph, [end])
      :branch(condition, then, otherwise) => {
        if_true = add_block(edit graph, then, next)
        if_false = add_block(edit graph, otherwise, next)
        add_tests(edit graph, condition, if_true, if_false)
      }
      else => add_node(edit graph, [next])
    }
  }

  next
}

// Each test of a condition has a node of its own, so the model is free to group them another way.
fn add_tests(edit graph: Graph, condition: Condition<Text>, if_true: Int, if_false: Int) -> Int {
  match condition {
    :test(_) | :flag(_) => add_node(edit graph, [if_true, if_false])
    :negated(inner) => add_tests(edit graph, inner, if_false, if_true)
    :both(first, second) => {
      middle = add_tests(edit graph, second, if_true, if_false)
      add_tests(edit graph, first, middle, if_false)
    }
    :either(first, second) => {
      middle = add_tests(edit graph, second, if_true, if_false)
      add_tests(edit graph, first, if_true, middle)
    }
  }
}

fn add_node(edit graph: Graph, targets: [Int]) -> Int {
  node = graph.size
  graph[node] = Set.of(targets)
  node
}

fn reachable_graph(tree: Tree) -> Graph {
  var all = Graph(), reached = Graph()
  var waiting: List<Int> = [add_block(edit all, tree, end)]
  while waiting.pop() is some(node) {
    if node == end or reached.has(node) { continue }
    reached[node] = all[node]
    waiting.extend(all[node].keys())
  }

  reached
}

// Folds one node into the only node that leads to it. Returns false if there's none to fold.
fn fold_one(edit graph: Graph) -> Bool {
  for outer in graph.keys() {
    for inner in graph[outer].keys() {
      if inner == end or graph.count((_, targets) => targets.has(inner)) > 1 { continue }

      others = graph[outer].difference(Set.of([inner]))
      is_sequence = graph[outer].size == 1 and graph[inner].size == 1

      // This is an `if` with no else, or else the second test of an `and` or an `or`.
      rejoins = graph[inner].has_any(others)
      is_else = graph[inner].size == 1
        and others.any(
          other => graph.get(other) == graph[inner]
            and graph.count((_, targets) => targets.has(other)) == 1
        )
      if is_sequence or rejoins or is_else {
        graph[outer] = graph[inner].union(others)
        _ = graph.swap_remove(inner)
        if is_else {
          // The other arm can only be folded as a statement, so it's done at once.
          other = others.keys()[0]
          graph[outer] = graph[other]
          _ = graph.swap_remove(other)
        }

        return true
      }
    }
  }

  false
}

fn needs_flag(tree: Tree) -> Bool {
  var graph = reachable_graph(tree)
  while fold_one(edit graph) {}
  graph.size > 1
}

expect not needs_flag(parse(`if a { x } else { y } if b { if c { return } } z`))
expect needs_flag(parse(`if a { x if b { return } } y`))
expect needs_flag(parse(`if a { if b { return } } else { if c { return } } x`))
expect not needs_flag(parse(`if a or b { } else { if not ( c and d ) { x return } } y`))
expect needs_flag(parse(`if a and b { x } else { y if c or d { return } } z`))

test "a body without loops gets a flag exactly when it needs one" {
  var flagged = 0
  for seed in 0..30_000 {
    tree = dense_tree(u64(seed), 3 + seed % 7, loop_chance: 0.0)
    has_flag = show(exits.single_exit(tree)).contains("flag")
    if has_flag != needs_flag(tree) { panic("the flag is wrong for {show(tree)}") }
    if has_flag { flagged += 1 }
  }

  // Both answers have to be common, or the comparison would show little.
  expect 3000 < flagged < 27_000
}
