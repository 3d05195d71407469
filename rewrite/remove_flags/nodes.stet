// A body in the form that its flags are removed from. A block is split in halves, and those again,
// and each node knows its flags and its passage. So the work for one flag can step over whatever
// doesn't use it, however long that is.

part node_laws

import ../definitions/meaning { Machine, enter, iterate, run, same, start }
import ../definitions/measures { depth, depth_of }
import ../definitions/pieces { adds_nothing, has_flag }
import ../lemmas/cut_offs { condition_keeps_limit }
import ../tree { Flag, Header, Jump, Statement }
import ./clauses { Clause, Head, clause_of, head_of, headers_match }
import ./flag_sets { FlagSet, shared_set_of }
import ./jumps { ends_in_simple_exit }
import ./numbering { Numbered }
import ./passages { Passage, empty_passage, passage_of_jump }
import ./retries/needs { Notes }
import ./values { Effect, effect_of_shape }

internal type Node<T: Owned> {
  pub readonly shape: Shape<T>,
  pub readonly flags: FlagSet,  // It may also have some that the node no longer uses.
  pub readonly size: Count,
  pub readonly passage: Passage,
  pub readonly bars_the_way: Bool,  // No flag has a shortcut through it.

  // This is kept for a loop with one flag, as in an outline. Otherwise each loop around it would
  // work it out again, in every pass.
  pub readonly effect: Effect? = none,

  // Only retries/needs.stet uses these, to save time. They're dropped when the node changes.
  pub notes: Box<Notes>? = none,
}
  claim @size == @shape.size()
  claim has_its_flags(@shape.block(), @flags), keeps_to(@shape.block(), @passage)
  claim not (@passage.finishes and ends_in_simple_exit(@shape.block()))
  claim if @effect is some(effect) {
    @flags is :one(flag) and effect.describes(@shape.block(), flag)
  }

// How many statements a node has, not counting those inside them. They have to fit in a list.
type Count = Int where 0 <= it <= Size.max_items()

// All but the first two are as in a Statement.
internal type Shape<T: Owned> =
  | nothing
  | sequence(Node<T>, Node<T>)
  | action(Int)
  | branch(Clause<T>, Node<T>, Node<T>)
  | repeat(Head<T>, Node<T>)
  | jump(Jump)
  | return_value(Int)
  | set_result(Int)
  | set_flag(Flag, Bool)
  | throw(Int)

fn Node.new(take shape: Shape<T>, take flags: FlagSet = :empty) -> Node<T> {
  proved require has_its_flags(shape.block(), flags)
  claim identical(result.block(), (old shape).block()), identical(result.flags, old flags)

  var node = Node<T> {
    shape: :nothing,
    flags,
    size: 0,
    passage: empty_passage,
    bars_the_way: false,
  }

  node.put_shape(shape)
  node
}

// A node is changed by taking its shape out, and putting that or another one back.
internal fn Node.take_shape(edit self) -> Shape<T> {
  @size = 0
  @passage = empty_passage
  @bars_the_way = false
  @effect = none
  replace(edit @shape, :nothing)
}

internal fn Node.put_shape(edit self, take shape: Shape<T>) {
  proved require has_its_flags(shape.block(), @flags)
  claim identical(@block(), (old shape).block()), identical(@flags, old @flags)
  claim @shape.weight() <= (old shape).weight()

  @size = shape.size()
  @passage = shape.passage()
  @bars_the_way = shape.bars_the_way()
  @effect = shape.effect_to_keep(@flags)
  @notes = none

  // Without this, a long row of dropped settings would be in the way of each later flag.
  is_empty =
    shape is :sequence(first, second) and first.shape is :nothing and second.shape is :nothing
  @shape = if is_empty { :nothing } else { shape }
}

internal fn Node.push(edit self, take exit: Shape<T>) {
  proved require exit is :jump(_) | :return_value(_) | :throw(_)
  claim identical(@block(), (old self).block() + (old exit).block())

  shape = @take_shape()
  first = Node.new(shape, @flags)
  @put_shape(:sequence(first, Node.new(exit)))
}

internal fn node_of<T: Owned>(take block: Numbered<T>) -> Node<T> {
  var latest: FlagSet = :empty
  node_of_block(block, edit latest)
}

fn node_of_block<T: Owned>(take block: Numbered<T>, edit latest: FlagSet) -> Node<T> {
  claim terminates
  claim stands_in(result.block(), old block)
  decreases (depth(block), block.size)

  var front = block
  if front.size <= 1 {
    statement = front.pop() else return Node.new(:nothing)
    return node_of_statement(statement, edit latest)
  }

  back = front.split_off(front.size / 2)
  prove identical(old block, front + back)

  // allow(deep-input): it goes only as deep as the caller's tree, and any limit would be made up.
  (first, second) = (node_of_block(front, edit latest), node_of_block(back, edit latest))
  flags = first.flags.union(second.flags)
  Node.new(:sequence(first, second), flags)
}

fn node_of_statement<T: Owned>(take statement: Statement<Int, T>, edit latest: FlagSet) -> Node<T> {
  claim stands_in(result.block(), [old statement])
  decreases (depth_of(statement), 0)

  match take statement {
    :action(number) => Node.new(:action(number))
    :branch(condition, then, otherwise) => {
      (clause, read) = clause_of(condition)
      (first, second) = (node_of_block(then, edit latest), node_of_block(otherwise, edit latest))
      flags = shared_set_of(read, edit latest).union(first.flags).union(second.flags)
      Node.new(:branch(clause, first, second), flags)
    }
    :repeat(header, body) => {
      spec written_header = header
      spec written = body
      (head, read) = head_of(header)
      round = node_of_block(body, edit latest)
      proof loop_stands_in(head.header(), round.block(), written_header, written)
      flags = shared_set_of(read, edit latest).union(round.flags)
      Node.new(:repeat(head, round), flags)
    }
    :jump(jump) => Node.new(:jump(jump))
    :return_value(number) => Node.new(:return_value(number))
    :set_result(number) => Node.new(:set_result(number))
    :set_flag(flag, value) => Node.new(:set_flag(flag, value), :one(flag))
    :throw(number) => Node.new(:throw(number))
  }
}

internal fn Node.into_block(take self) -> Numbered<T> {
  claim terminates
  claim stands_in(result, (old self).block())

  var block: Numbered<T> = []
  @append_to(edit block)
  block
}

fn Node.append_to(take self, edit block: Numbered<T>) {
  claim stands_in(block, old block + (old self).block())

  match take @shape {
    :nothing => {}
    :sequence(first, second) => {
      first.append_to(edit block)
      second.append_to(edit block)
    }
    :action(number) => block.push(:action(number))
    :branch(condition, then, otherwise) =>
      block.push(:branch(condition.into_condition(), then.into_block(), otherwise.into_block()))
    :repeat(head, round) => {
      spec kept_head = head.header()
      spec kept = round.block()
      (header, body) = (head.into_header(), round.into_block())
      proof loop_stands_in(header, body, kept_head, kept)
      block.push(:repeat(header, body))
    }
    :jump(jump) => block.push(:jump(jump))
    :return_value(number) => block.push(:return_value(number))
    :set_result(number) => block.push(:set_result(number))
    :set_flag(flag, value) => block.push(:set_flag(flag, value))
    :throw(number) => block.push(:throw(number))
  }
}

fn Shape.size(self) -> Int {
  match self {
    :nothing => 0
    :sequence(first, second) => first.size + second.size
    else => 1
  }
}

// Says whether the first thing to run is an action, a test, a `for` header or a setting of a flag.
fn Shape.bars_the_way(self) -> Bool {
  match self {
    :sequence(first, _) | :repeat(:forever, first) => first.bars_the_way
    :branch(condition, _, _) | :repeat(:as_long_as(condition), _) => condition.starts_with_test()
    :action(_) | :repeat(:over(_), _) | :set_flag(_, _) => true
    :nothing | :jump(_) | :return_value(_) | :set_result(_) | :throw(_) => false
  }
}

fn Shape.effect_to_keep(self, flags: FlagSet) -> Effect? {
  if self is :repeat(_, _) and flags is :one(flag) { effect_of_shape(self, flag) } else { none }
}

internal fn Shape.passage(self) -> Passage {
  claim keeps_to(@block(), result), not (result.finishes and ends_in_simple_exit(@block()))

  proof if self is :repeat(header, body) {
    loop_keeps_to(header.header(), body.block(), body.passage)
  }

  match self {
    :nothing => empty_passage
    :sequence(first, second) => first.passage.followed_by(second.passage)
    :branch(_, then, otherwise) => then.passage.beside(otherwise.passage)
    :repeat(header, body) => body.passage.repeated(is_endless: header is :forever)
    :jump(jump) => passage_of_jump(jump)
    :action(_) | :set_flag(_, _) => Passage {}
    :set_result(number) => Passage { deeds: :lone(:value(number)) }
    :return_value(number) => Passage { deeds: :lone(:value(number)), finishes: false }
    :throw(number) => Passage { deeds: :lone(:throw(number)), finishes: false }
  }
}
