// A body in the form that its flags are removed from. A block is split in halves, and those again,
// and each node knows its flags and its passage. So the work for one flag can step over whatever
// doesn't use it, however long that is.

import ./flag_sets { FlagSet, flag_set_of }
import ./needs { Notes }
import ./numbering { Numbered }
import ./passages { Passage, empty_passage, passage_of_jump }
import ./tree { Condition, Flag, Header, Jump, Statement, collect_flags_read }

internal type Node<T: Owned> {
  pub readonly shape: Shape<T>,
  pub readonly flags: FlagSet,  // It may also have some that the node no longer uses.
  pub readonly passage: Passage,
  pub notes: Box<Notes>? = none,  // These are dropped when the node changes.
}

internal spec fn Node.block(self) -> [Statement<Int, T>] { @shape.block() }

// All but the first two are as in a Statement.
internal type Shape<T: Owned> =
  | nothing
  | sequence(Node<T>, Node<T>)
  | action(Int)
  | branch(Condition<T>, Node<T>, Node<T>)
  | repeat(Header<T>, Node<T>)
  | jump(Jump)
  | return_value(Int)
  | set_result(Int)
  | set_flag(Flag, Bool)
  | throw(Int)

internal spec fn Shape.block(self) -> [Statement<Int, T>] {
  match self {
    :nothing => []
    :sequence(first, second) => first.shape.block() + second.shape.block()
    :action(number) => [:action(number)]
    :branch(condition, then, otherwise) => [
      :branch(condition, then.shape.block(), otherwise.shape.block()),
    ]
    :repeat(header, body) => [:repeat(header, body.shape.block())]
    :jump(jump) => [:jump(jump)]
    :return_value(number) => [:return_value(number)]
    :set_result(number) => [:set_result(number)]
    :set_flag(flag, value) => [:set_flag(flag, value)]
    :throw(number) => [:throw(number)]
  }
}

internal fn Node.new(take shape: Shape<T>) -> Node<T> {
  (flags, passage) = (shape.flags(), shape.passage())
  Node { shape, flags, passage }
}

// A node is changed by taking its shape out, and putting that or another one back.
internal fn Node.take_shape(edit self) -> Shape<T> {
  @passage = empty_passage
  replace(edit @shape, :nothing)
}

// The shape mustn't use a flag that the node doesn't have.
internal fn Node.put_shape(edit self, take shape: Shape<T>) {
  @passage = shape.passage()
  @notes = none

  // Without this, a long row of dropped settings would be in the way of each later flag.
  is_empty =
    shape is :sequence(first, second) and first.shape is :nothing and second.shape is :nothing
  @shape = if is_empty { :nothing } else { shape }
}

internal fn Node.push(edit self, take exit: Shape<T>) {
  first = Node { shape: replace(edit @shape, :nothing), flags: @flags, passage: @passage }
  @put_shape(:sequence(first, Node.new(exit)))
}

internal fn node_of<T: Owned>(take block: Numbered<T>) -> Node<T> {
  var first = block
  if first.size <= 1 {
    return Node.new(if first.pop() is some(statement) { shape_of(statement) } else { :nothing })
  }

  second = first.split_off(first.size / 2)
  Node.new(:sequence(node_of(first), node_of(second)))
}

fn shape_of<T: Owned>(take statement: Statement<Int, T>) -> Shape<T> {
  match take statement {
    :action(number) => :action(number)
    :branch(condition, then, otherwise) => :branch(condition, node_of(then), node_of(otherwise))
    :repeat(header, body) => :repeat(header, node_of(body))
    :jump(jump) => :jump(jump)
    :return_value(number) => :return_value(number)
    :set_result(number) => :set_result(number)
    :set_flag(flag, value) => :set_flag(flag, value)
    :throw(number) => :throw(number)
  }
}

internal fn Node.into_block(take self) -> Numbered<T> {
  var block: Numbered<T> = []
  @append_to(edit block)
  block
}

fn Node.append_to(take self, edit block: Numbered<T>) {
  match take @shape {
    :nothing => {}
    :sequence(first, second) => {
      first.append_to(edit block)
      second.append_to(edit block)
    }
    :action(number) => block.push(:action(number))
    :branch(condition, then, otherwise) =>
      block.push(:branch(condition, then.into_block(), otherwise.into_block()))
    :repeat(header, body) => block.push(:repeat(header, body.into_block()))
    :jump(jump) => block.push(:jump(jump))
    :return_value(number) => block.push(:return_value(number))
    :set_result(number) => block.push(:set_result(number))
    :set_flag(flag, value) => block.push(:set_flag(flag, value))
    :throw(number) => block.push(:throw(number))
  }
}

fn Shape.flags(self) -> FlagSet {
  match self {
    :sequence(first, second) => first.flags.union(second.flags)
    :branch(condition, then, otherwise) =>
      flags_read(condition).union(then.flags).union(otherwise.flags)
    :repeat(:as_long_as(condition), body) => flags_read(condition).union(body.flags)
    :repeat(_, body) => body.flags
    :set_flag(flag, _) => :one(flag)
    :nothing | :action(_) | :jump(_) | :return_value(_) | :set_result(_) | :throw(_) => :empty
  }
}

fn flags_read<T: Owned>(condition: Condition<T>) -> FlagSet {
  var flags = Set<Flag>()
  collect_flags_read<Int, T>(condition, edit flags)
  flag_set_of(flags)
}

internal fn Shape.passage(self) -> Passage {
  match self {
    :nothing => empty_passage
    :sequence(first, second) => first.passage.followed_by(second.passage)
    :branch(_, then, otherwise) => then.passage.beside(otherwise.passage)
    :repeat(header, body) => body.passage.repeated(header)
    :jump(jump) => passage_of_jump(jump)
    :action(_) | :set_flag(_, _) => Passage {}
    :set_result(number) => Passage { deeds: :lone(:value(number)) }
    :return_value(number) => Passage { deeds: :lone(:value(number)), finishes: false }
    :throw(number) => Passage { deeds: :lone(:throw(number)), finishes: false }
  }
}
