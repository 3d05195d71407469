// A slow model of which flags go, and what's left of the body. It calls nothing in the package.
//
// It follows the rules to the letter, on a flow graph. It writes one jump at a time, and then walks
// all the paths again.

import exits { Condition, Header, Jump, Statement }
import random
import ./notation { Tree, show }

// A node is named for where it is in the tree.
type Node =
  | pass(Text)
  | read(Text, Text)
  | set(Bool, Text)
  | test(Text, Text)
  | exit(Text)  // A throw or a returned value, with the name of the node where it began.
  | result(Text)
  | other(List<Text>)  // Anything else that rules a jump out.

const end = "end"

// The nodes just past the innermost loop, and at its next round.
data Loop { past: Text, next_round: Text }

// A place in a block.
data Place { name: Text, around: Loop? }

type Flow {
  flag: Int,
  nodes: Map<Text, Node> = Map.of_pairs([(end, :other([]))]),
  places: List<Place> = [],
  exits: Map<Text, Statement<Text, Text>> = Map(),    // What each is written as, if it moves.
  written: Map<Text, Statement<Text, Text>> = Map(),  // What's been written at each place.
  has_move_for_false: Bool = false,
  seen: Set<(Text, Bool)> = Set(),  // Each node that a path reaches, with the flag's value there.
}

fn target(jump: Jump, around: Loop?) -> Text? {
  match jump {
    :exit_function => end
    :exit_loop => around?.past
    :next_iteration => around?.next_round
  }
}

fn Flow.add_block(edit self, block: Tree, path: Text, after: Text, around: Loop?) {
  for at, statement in block {
    (name, next) = ("{path}/{at}s", "{path}/{at + 1}")
    @add_place("{path}/{at}", name, around)
    node: Node = match statement {
      :action(_) => :other([next])
      :set_result(value) => {
        @exits[name] = :return_value(value)
        :result(next)
      }
      :return_value(_) | :throw(_) => {
        @exits[name] = statement
        :exit(name)
      }
      :set_flag(flag, value) => if flag == @flag { :set(value, next) } else { :other([next]) }
      :jump(jump) => :pass(target(jump, around) else panic("a jump is outside any loop"))
      :branch(condition, then, otherwise) => {
        @add_block(then, "{name}t", next, around)
        @add_block(otherwise, "{name}e", next, around)
        :pass(@add_condition(condition, "{name}?", "{name}t/0", "{name}e/0"))
      }
      :repeat(header, body) => {
        @add_block(body, name, name, Loop { past: next, next_round: name })
        match header {
          :forever => :pass("{name}/0")
          :as_long_as(condition) => :pass(@add_condition(condition, "{name}?", "{name}/0", next))
          :over(_) => :other(["{name}/0", next])
        }
      }
    }

    @nodes[name] = node
  }

  @add_place("{path}/{block.size}", after, around)
}

fn Flow.add_place(edit self, name: Text, next: Text, around: Loop?) {
  @nodes[name] = :pass(next)
  @places.push(Place { name, around })
}

// Returns the condition's first node.
fn Flow.add_condition(
  edit self,
  condition: Condition<Text>,
  name: Text,
  yes: Text,
  no: Text,
) -> Text {
  match condition {
    :flag(flag) if flag == @flag => @nodes[name] = :read(yes, no)
    :flag(_) | :test(_) => @nodes[name] = :test(yes, no)
    :negated(inner) => return @add_condition(inner, name, no, yes)
    :both(first, second) =>
      return @add_condition(first, "{name}1", @add_condition(second, "{name}2", yes, no), no)
    :either(first, second) =>
      return @add_condition(first, "{name}1", yes, @add_condition(second, "{name}2", yes, no))
  }

  name
}

fn Flow.walk(edit self) {
  @seen = Set()
  var waiting: List<(Text, Bool)> = [("/0", false), ("/0", true)]
  while waiting.pop() is some((name, value)) {
    if @seen.has((name, value)) { continue }
    @seen.add((name, value))
    match @nodes[name] {
      :pass(next) | :result(next) => waiting.push((next, value))
      :read(yes, no) => waiting.push((if value { yes } else { no }, value))
      :set(set, next) => waiting.push((next, set))
      :test(yes, no) => waiting.extend([(yes, value), (no, value)])
      :exit(_) => {}
      :other(nexts) => waiting.append(nexts.map(next => (next, value)))
    }
  }
}

fn Flow.values_at(self, name: Text) -> List<Bool> {
  [false, true].filter(value => @seen.has((name, value)))
}

fn Flow.is_unsettled(self, name: Text) -> Bool {
  @nodes[name] is :read(_, _) and @values_at(name).size == 2
}

// Returns the nodes that control passes, for as long as it only jumps and reads the flag.
fn Flow.way_from(self, start: Text, value: Bool) -> List<Text> {
  var way = List<Text>(), name = start
  while not way.has(name) {
    way.push(name)
    name = match @nodes[name] {
      :pass(next) => next
      :read(yes, no) => if value { yes } else { no }
      else => break
    }
  }

  way
}

data Choice { place: Text, value: Bool, jump: Jump, to: Text }

fn Flow.choice_at(self, place: Place) -> Choice? {
  [value] = @values_at(place.name) else return none
  way = @way_from(place.name, value)
  for jump in [Jump.exit_function, :exit_loop, :next_iteration] {
    to = target(jump, place.around) else continue
    steps = way.find(to) else continue
    if not way[..steps].any(name => @is_unsettled(name)) { return none }
    return Choice { place: place.name, value, jump, to }
  }

  none
}

// Returns the jumps that may be written now, from the top of the body down.
fn Flow.choices(self) -> List<Choice> { @places.filter_map(place => @choice_at(place)) }

fn Flow.write(edit self, choice: Choice) {
  @written[choice.place] = :jump(choice.jump)
  @nodes[choice.place] = :pass(choice.to)
  @walk()
}

// The rules leave the order open. This one is in NOTES.md.
fn Flow.write_in_order(edit self) {
  while @write_round([true, false]) {}
}

// Says whether there was a jump to write for one of these values.
fn Flow.write_round(edit self, values: [Bool]) -> Bool {
  if not @choices().any(choice => values.has(choice.value)) { return false }

  for may_continue in [false, true] {
    for value in values {
      while @choices().last_where(choice => {
        choice.value == value and (may_continue or choice.jump is not :next_iteration)
      }) is some(choice) {
        @write(choice)
      }
    }
  }

  true
}

data Move { place: Text, value: Bool, exit: Text }

fn Flow.move_at(self, place: Place) -> Move? {
  [value] = @values_at(place.name) else return none
  way = @way_from(place.name, value)
  last = way[way.size - 1]
  exit = match @nodes[last] {
    :exit(origin) => origin
    :result(next) if @way_from(next, value).has(end) => last
    else => return none
  }

  if way.any(name => @is_unsettled(name)) { Move { place: place.name, value, exit } } else { none }
}

fn Flow.moves(self) -> List<Move> { @places.filter_map(place => @move_at(place)) }

fn Flow.write_move(edit self, move: Move) {
  @written[move.place] = @exits[move.exit]
  @nodes[move.place] = :exit(move.exit)
  if not move.value { @has_move_for_false = true }
  @walk()
}

fn Flow.is_duplicated(self, exit: Text) -> Bool {
  copies = @nodes.keys().filter(name => name == exit or @nodes[name] == :exit(exit))
  copies.count(name => not @values_at(name).is_empty()) > 1
}

// Moves each statement that this value leads to, unless it would be duplicated. It says whether
// any moved.
fn Flow.move_for(edit self, value: Bool) -> Bool {
  earlier = copy @written
  for exit in @moves().map(move => move.exit) {
    var moved = self
    while moved.moves().last_where(move => move.value == value and move.exit == exit)
        is some(move) {
      moved.write_move(move)
    }

    if not moved.is_duplicated(exit) { self = moved }
  }

  @written != earlier
}

fn Flow.past_reads(self, name: Text, value: Bool) -> Text {
  :read(yes, no) = @nodes[name] else return name
  @past_reads(if value { yes } else { no }, value)
}

fn Flow.can_go(self) -> Bool {
  @nodes.all((name, node) => match node {
    :test(yes, no) =>
      @values_at(name).all(value => @past_reads(yes, value) != @past_reads(no, value))
    else => not @is_unsettled(name)
  })
}

fn Flow.rebuilt(self, block: Tree, path: Text) -> Tree {
  var kept: Tree = []
  for at in 0..=block.size {
    if @values_at("{path}/{at}").is_empty() { break }
    if @written.get("{path}/{at}") is some(exit) { return kept + [exit] }

    name = "{path}/{at}s"
    match block.get(at) else break {
      :set_flag(flag, _) if flag == @flag => {}
      :branch(condition, then, otherwise) => {
        (first, second) = (@rebuilt(then, "{name}t"), @rebuilt(otherwise, "{name}e"))
        match @folded(condition, "{name}?") {
          :known(holds) => kept.append(if holds { first } else { second })
          :open(left) => kept.push(:branch(left, first, second))
        }
      }
      :repeat(:as_long_as(condition), body) => {
        header: Header<Text> = match @folded(condition, "{name}?") {
          :known(false) => continue
          :known(true) => :forever
          :open(left) => :as_long_as(left)
        }

        kept.push(:repeat(header, @rebuilt(body, name)))
      }
      :repeat(header, body) => kept.push(:repeat(header, @rebuilt(body, name)))
      simple => kept.push(simple)
    }
  }

  kept
}

type Folded = known(Bool) | open(Condition<Text>)

fn Flow.folded(self, condition: Condition<Text>, name: Text) -> Folded {
  match condition {
    :flag(flag) if flag == @flag => :known(@values_at(name) == [true])
    :flag(_) | :test(_) => :open(condition)
    :negated(inner) => match @folded(inner, name) {
      :known(holds) => :known(not holds)
      :open(left) => :open(:negated(left))
    }
    :both(first, second) | :either(first, second) => {
      decides = condition is :either(_, _)
      match (@folded(first, "{name}1"), @folded(second, "{name}2")) {
        (:known(holds), later) => if holds == decides { :known(holds) } else { later }
        (:open(left), :known(_)) => :open(left)
        (:open(a), :open(b)) => :open(if decides { :either(a, b) } else { :both(a, b) })
      }
    }
  }
}

fn flow_of(tree: Tree, flag: Int) -> Flow {
  var flow = Flow { flag }
  flow.add_block(tree, "", end, none)
  flow.walk()
  flow
}

// Takes out all of these flags that can go by jumps alone. The result isn't flattened.
pub fn without_jump_flags(tree: Tree, flags: [Int]) -> Tree {
  var current = tree, staying = List<Int>()
  for flag in flags {
    var flow = flow_of(current, flag)
    flow.write_in_order()
    if flow.can_go() { current = flow.rebuilt(current, "") } else { staying.push(flag) }
  }

  if staying.size == flags.size { current } else { without_jump_flags(current, staying) }
}

// The rules leave these orders open too. It returns none if the flag stays.
fn with_moves(tree: Tree, flag: Int) -> Flow? {
  orders: List<List<Bool>> = [[true, false], [false], [true]]
  flows = orders.filter_map(early => {
    var flow = flow_of(tree, flag)
    while flow.write_round(early)
      or flow.move_for(true)
      or flow.move_for(false)
      or flow.write_round([true, false]) {}

    if flow.can_go() { flow } else { none }
  })

  flows.first_where(flow => not flow.has_move_for_false) else flows.first()
}

// Says whether the flag goes with no statement moved for false.
pub fn goes_by_true(tree: Tree, flag: Int) -> Bool {
  with_moves(tree, flag) is some(flow) and not flow.has_move_for_false
}

// Takes out all of these flags that can go, even by moving statements.
pub fn without_flags(tree: Tree, flags: [Int]) -> Tree {
  current = without_jump_flags(tree, flags)
  for flag in flags {
    if flow_of(current, flag).can_go() { continue }  // It has gone already.

    if with_moves(current, flag) is some(flow) {
      return without_flags(flow.rebuilt(current, ""), flags.filter(other => other != flag))
    }
  }

  current
}

// Says whether the flag can go by jumps alone, if they're written in a random order.
pub fn can_go(tree: Tree, flag: Int, seed: u64) -> Bool {
  var flow = flow_of(tree, flag), rng = random.new(seed)
  loop {
    choices = flow.choices()
    flow.write(rng.choice(choices) else return flow.can_go())
  }
}

// Says whether the flag can go, by any jumps, and any moves for these values, in any order.
pub fn can_go_somehow(tree: Tree, flag: Int, values: [Bool]) -> Bool {
  var waiting: List<Flow> = [flow_of(tree, flag)], tried = Set<List<Text>>()
  while waiting.pop() is some(flow) {
    reached = flow.written.keys().filter(place => not flow.values_at(place).is_empty())
    state = reached.map(place => "{place} {show([flow.written[place]])}").sorted()
    if tried.has(state) { continue }
    tried.add(state)
    if flow.can_go() { return true }

    for choice in flow.choices() {
      var next = flow
      next.write(choice)
      waiting.push(next)
    }

    for move in flow.moves().filter(move => values.has(move.value)) {
      var next = flow
      next.write_move(move)
      if not next.is_duplicated(move.exit) { waiting.push(next) }
    }
  }

  false
}
