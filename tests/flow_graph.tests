// A model that says whether a body can do without a flag. It calls nothing in the package.
//
// It works on the flow graph, and not on the tree. Two bodies that copy nothing behave alike only
// if they have the same graph. So a flag is avoidable exactly when the graph could have come from
// sequences, branches, loops, `and` and `or`, which is when undoing those leaves a single node.
//
// It keeps to the limits in NOTES.md: the loops stay the same loops, nothing moves out of one, and
// statements only move into one that has a return.

import exits { Condition, Header }
import ./notation { Tree, parse }

// A statement has one next node, and a test has two. After a node with none, nothing more runs.
type Graph = Map<Int, Set<Int>>

const end = -1

// A loop that has a return in it. `leads_on` says that something can also run after it.
data Loop { head: Int, leads_on: Bool, is_over: Bool }

type Flow { graph: Graph = Graph(), loops: List<Loop> = [] }

// Where a break and a continue lead.
data Targets { on_break: Int = end, on_continue: Int = end }

fn Flow.add_node(edit self, targets: [Int]) -> Int {
  node = @graph.size
  @graph[node] = Set.of(targets)
  node
}

// Each of the next few methods adds some nodes, and returns the first.
fn Flow.add_block(edit self, block: Tree, after: Int, targets: Targets) -> Int {
  var next = after
  for _, statement in reverse block {
    next = match statement {
      :jump(:exit_function) => end
      :jump(:exit_loop) => targets.on_break
      :jump(:next_iteration) => targets.on_continue
      :return_value(_) => @add_node([end])
      :throw(_) => @add_node([])
      :action(_) | :set_result(_) | :set_flag(_, _) => @add_node([next])
      :repeat(header, body) => @add_loop(header, body, next)
      :branch(condition, then, otherwise) => {
        if_true = @add_block(then, next, targets)
        if_false = @add_block(otherwise, next, targets)
        @add_tests(condition, if_true, if_false)
      }
    }
  }

  next
}

// Each test of a condition has a node of its own, so the model is free to group them another way.
fn Flow.add_tests(edit self, condition: Condition<Text>, if_true: Int, if_false: Int) -> Int {
  match condition {
    :test(_) | :flag(_) => @add_node([if_true, if_false])
    :negated(inner) => @add_tests(inner, if_false, if_true)
    :both(first, second) => @add_tests(first, @add_tests(second, if_true, if_false), if_false)
    :either(first, second) => @add_tests(first, if_true, @add_tests(second, if_true, if_false))
  }
}

fn Flow.add_loop(edit self, header: Header<Text>, body: Tree, after: Int) -> Int {
  var alone = Flow {}
  way_out = alone.add_node([])
  start = alone.add_rounds(header, body, way_out)
  inside = reachable(alone.graph, start)

  // A loop that never returns is just a statement.
  if not inside.any((_, targets) => targets.has(end)) {
    return if inside.has(way_out) { @add_node([after]) } else { @add_node([]) }
  }

  head = @add_rounds(header, body, after)
  leads_on = after != end and inside.has(way_out)
  @loops.push(Loop { head, leads_on, is_over: header is :over(_) })
  head
}

fn Flow.add_rounds(edit self, header: Header<Text>, body: Tree, after: Int) -> Int {
  head = @add_node([])
  round = @add_block(body, head, Targets { on_break: after, on_continue: head })
  first = match header {
    :forever => round
    :as_long_as(condition) => @add_tests(condition, round, after)
    :over(_) => @add_node([round, after])
  }

  @graph[head] = Set.of([first])
  head
}

fn reachable(graph: Graph, start: Int) -> Graph {
  var reached = Graph(), waiting: List<Int> = [start]
  while waiting.pop() is some(node) {
    if node == end or reached.has(node) { continue }
    reached[node] = graph[node]
    waiting.extend(graph[node].keys())
  }

  reached
}

fn ways_to(graph: Graph, node: Int) -> Int { graph.count((_, targets) => targets.has(node)) }

// Folds one node into the only node that leads to it. Returns false if there's none to fold.
fn fold_one(edit graph: Graph) -> Bool {
  for outer in graph.keys() {
    for inner in graph[outer].keys() {
      if inner == end or ways_to(graph, inner) > 1 { continue }

      others = graph[outer].difference(Set.of([inner]))
      is_sequence = graph[outer].size == 1 and graph[inner].size == 1
      is_dead_end = graph[inner].is_empty()

      // This is an `if` with no else, or else the second test of an `and` or an `or`.
      rejoins = graph[inner].has_any(others)
      is_else = graph[inner].size == 1
        and others.any(other => graph.get(other) == graph[inner] and ways_to(graph, other) == 1)
      if is_sequence or is_dead_end or rejoins or is_else {
        graph[outer] = graph[inner].union(others)
        _ = graph.swap_remove(inner)
        if is_else {
          // The other arm can only be folded as a statement, so it's done at once.
          other = others.keys()[0]
          graph[outer] = graph[other]
          _ = graph.swap_remove(other)
        }

        return true
      }
    }
  }

  false
}

fn folds_to_one(take graph: Graph) -> Bool {
  var folded = graph
  while fold_one(edit folded) {}
  folded.size <= 1
}

// With no flag, a return can only get out of a loop if the function ends there. So all that can run
// after the loop's head has to be inside the loop. This folds it in, or returns false if it can't.
fn fold_loop(edit graph: Graph, head: Int) -> Bool {
  var inside = reachable(graph, head)
  for node in inside.keys() {
    if node != head and ways_to(inside, node) < ways_to(graph, node) { return false }
  }

  // A break and a continue can be written anywhere, so they don't constrain the rest.
  for node in inside.keys() {
    inside[node] = inside[node].difference(Set.of([end, head]))
    _ = graph.swap_remove(node)
  }

  graph[head] = Set.of([end])
  folds_to_one(inside)
}

pub fn needs_flag(tree: Tree) -> Bool {
  var flow = Flow {}
  first = flow.add_block(tree, end, Targets {})

  // With a node in front, even a loop at the very start is entered from somewhere.
  start = flow.add_node([first])
  var graph = reachable(flow.graph, start)

  // A loop was listed after those that are inside it or follow it.
  for found in flow.loops.filter(found => graph.has(found.head)) {
    if found.is_over and found.leads_on { return true }
    if not fold_loop(edit graph, found.head) { return true }
  }

  not folds_to_one(graph)
}

fn is_needed(text: Text) -> Bool { needs_flag(parse(text)) }

test is_needed {
  `if a { x } else { y } if b { if c { return } } z`         => false
  `if a { x if b { return } } y`                             => true
  `if a { if b { return } } else { if c { return } } x`      => true
  `if a or b { } else { if not ( c and d ) { x return } } y` => false
  `if a and b { x } else { y if c or d { return } } z`       => true
  `if a { x if b { return } loop { y } } z`                  => false
  `for a { if b { return } }`                                => false
  `for a { if b { return } } x`                              => true
  `while a and b { if c { return } } x`                      => false
  `while a { if b { return } if c { break } } x`             => false
  `while a { if b { x if c { break } } if d { return } } y`  => true
  `if a { while b { if c { return } } } x`                   => true
  `for a { while b { if c { return } } x }`                  => true
  `for a { while b { if c { return } } x break }`            => false
  `while a { return } if b { x if c { return } } y`          => false
  `if a { x if b { return } throw:e } y`                     => false
  `if a { if b { throw:e } if c { return } } x`              => true
  `for a { if b { throw:e } } x`                             => false
  `for a { if b { return } } throw:e`                        => true
}
