// Drops the settings of a flag that's never read.

import ./meaning {
  branch_forgets_flag, forgets_flag, loop_forgets_flag, simple_statement_forgets_flag,
}
import ./measures { depth, depth_of }
import ./nodes { Node, Shape }
import ./pieces { adds_nothing, copies_in_condition, copies_in_header, has_flag }
import ./tree { Condition, Flag, Statement }

internal fn drop_settings<T: Owned>(edit node: Node<T>, flag: Flag) {
  proved require not is_read(node.block(), flag)
  claim terminates
  claim forgets_flag(node.block(), (old node).block(), flag), not has_flag(node.block(), flag)
  claim adds_nothing(node.block(), (old node).block())
  claim depth(node.block()) <= depth((old node).block())

  if not node.flags.has(flag) { return }

  var shape = node.take_shape()

  // allow(deep-input): it goes only as deep as the caller's tree, and any limit would be made up.
  drop_from_shape(edit shape, flag)
  node.put_shape(shape)
}

fn drop_from_shape<T: Owned>(edit shape: Shape<T>, flag: Flag) {
  match edit shape {
    :sequence(first, second) | :branch(_, first, second) => {
      drop_settings(edit first, flag)
      drop_settings(edit second, flag)
    }
    :repeat(_, body) => drop_settings(edit body, flag)
    :set_flag(set, _) if set == flag => shape = :nothing
    else => {}
  }
}

internal spec fn is_read<A: Owned, T: Owned>(block: [Statement<A, T>], flag: Flag) -> Bool {
  block.count(statement => is_read_in(statement, flag)) > 0
}

spec fn is_read_in<A: Owned, T: Owned>(statement: Statement<A, T>, flag: Flag) -> Bool {
  match statement {
    :branch(condition, then, otherwise) => copies_in_condition<A, T>(condition, :flag(flag)) > 0
      or is_read(then, flag)
      or is_read(otherwise, flag)
    :repeat(header, body) => copies_in_header<A, T>(header, :flag(flag)) > 0 or is_read(body, flag)
    else => false
  }
}
