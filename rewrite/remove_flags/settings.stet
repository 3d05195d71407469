// Drops the settings of a flag that's never read.

part setting_laws

import ../definitions/meaning { Machine, behaves_alike, enter, iterate, run, start, step }
import ../definitions/measures { depth }
import ../definitions/pieces { adds_nothing, copies_in_condition, copies_in_header, has_flag }
import ../lemmas/unused_flags {
  condition_ignores_flag, forgets_flag, run_ignores_flag, unused_flag_is_left_alone,
}
import ../tree { Condition, Flag, Header, Statement }
import ./nodes { Node, Shape }

internal fn drop_settings<T: Owned>(edit node: Node<T>, flag: Flag) {
  proved require not is_read(node.block(), flag)
  claim terminates
  claim forgets_flag(node.block(), (old node).block(), flag), not has_flag(node.block(), flag)
  claim adds_nothing(node.block(), (old node).block())
  claim depth(node.block()) <= depth((old node).block())
  decreases (node.shape.weight(), 1)

  if not node.flags.has(flag) {
    proof unused_flag_is_left_alone(node.block(), flag)
    return
  }

  var shape = node.take_shape()

  // allow(deep-input): it goes only as deep as the caller's tree, and any limit would be made up.
  drop_from_shape(edit shape, flag)
  node.put_shape(shape)
}

fn drop_from_shape<T: Owned>(edit shape: Shape<T>, flag: Flag) {
  proved require not is_read(shape.block(), flag)
  claim forgets_flag(shape.block(), (old shape).block(), flag), not has_flag(shape.block(), flag)
  claim adds_nothing(shape.block(), (old shape).block())
  claim depth(shape.block()) <= depth((old shape).block())
  decreases (shape.weight(), 0)

  proof if not has_flag(shape.block(), flag) { unused_flag_is_left_alone(shape.block(), flag) }
  match edit shape {
    :sequence(first, second) => {
      drop_settings(edit first, flag)
      drop_settings(edit second, flag)
    }
    :branch(condition, then, otherwise) => {
      spec written_then = then.block()
      spec written_otherwise = otherwise.block()
      drop_settings(edit then, flag)
      drop_settings(edit otherwise, flag)
      proof branch_forgets_flag(
        condition.condition(),
        then.block(),
        otherwise.block(),
        written_then,
        written_otherwise,
        flag,
      )
    }
    :repeat(header, body) => {
      spec written = body.block()
      drop_settings(edit body, flag)
      proof loop_forgets_flag(header.header(), body.block(), written, flag)
    }
    :set_flag(set, value) if set == flag => {
      proof setting_is_forgotten<Int, T>(flag, value)
      shape = :nothing
    }
    else => {}
  }
}

internal spec fn is_read<A: Owned, T: Owned>(block: [Statement<A, T>], flag: Flag) -> Bool {
  block.count(statement => is_read_in(statement, flag)) > 0
}

spec fn is_read_in<A: Owned, T: Owned>(statement: Statement<A, T>, flag: Flag) -> Bool {
  match statement {
    :branch(condition, then, otherwise) => copies_in_condition<A, T>(condition, :flag(flag)) > 0
      or is_read(then, flag)
      or is_read(otherwise, flag)
    :repeat(header, body) => copies_in_header<A, T>(header, :flag(flag)) > 0 or is_read(body, flag)
    else => false
  }
}
