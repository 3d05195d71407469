// Lets each settled read of a flag give way to its value, and drops what can then no longer run.
//
// A read is left if it can see either value, or if a test's answer would be ignored without it.

part read_laws

import ../definitions/meaning { Machine, decide, enter, iterate, run, start }
import ../definitions/measures { depth }
import ../definitions/pieces { Piece, adds_nothing, copies_in_condition }
import ../tree { Flag, Header, Statement }
import ./clauses { Clause, reads_flag }
import ./nodes { Node, Shape }
import ./settings { is_read, unused_flag_is_unread }
import ./values {
  LoopValues, Values, carries, either_value, split, values_after, values_in_loop, values_past,
}

// Says whether any read is left.
internal fn replace_reads<T: Owned>(edit body: Node<T>, flag: Flag) -> Bool {
  claim same_given(body.block(), (old body).block(), flag, either_value)
  claim adds_nothing(body.block(), (old body).block())
  claim depth(body.block()) <= depth((old body).block())
  claim result == is_read(body.block(), flag)

  var has_read = false
  _ = replace_in(edit body, flag, either_value, edit has_read)
  has_read
}

// `entry` has the values that the flag can have at the start of the node. This returns those at its
// end.
fn replace_in<T: Owned>(
  edit node: Node<T>,
  flag: Flag,
  entry: Values,
  edit has_read: Bool,
) -> Values {
  claim terminates
  claim same_given(node.block(), (old node).block(), flag, entry),
    carries((old node).block(), flag, entry, result)
  claim adds_nothing(node.block(), (old node).block()),
    depth(node.block()) <= depth((old node).block())
  claim has_read == ((old has_read) or is_read(node.block(), flag))
  decreases (node.shape.weight(), 1)

  if entry.is_empty() {
    node.put_shape(:nothing)
    return entry
  }

  if not node.flags.has(flag) {
    proof unused_flag_is_unread(node.block(), flag)
    return values_past(node, flag, entry)
  }

  var shape = node.take_shape()

  // allow(deep-input): it goes only as deep as the caller's tree, and any limit would be made up.
  after = replace_in_shape(edit shape, flag, entry, edit has_read)
  node.put_shape(shape)
  after
}

fn replace_in_shape<T: Owned>(
  edit shape: Shape<T>,
  flag: Flag,
  entry: Values,
  edit has_read: Bool,
) -> Values {
  claim same_given(shape.block(), (old shape).block(), flag, entry),
    carries((old shape).block(), flag, entry, result)
  claim adds_nothing(shape.block(), (old shape).block()),
    depth(shape.block()) <= depth((old shape).block())
  claim has_read == ((old has_read) or is_read(shape.block(), flag))
  decreases (shape.weight(), 0)

  match edit shape {
    :sequence(first, second) => {
      between = replace_in(edit first, flag, entry, edit has_read)
      replace_in(edit second, flag, between, edit has_read)
    }
    :branch(condition, then, otherwise) => {
      // This comes first. Once the read has been dropped, it would have to search a whole row.
      ways = entry.through(split(condition, flag))
      if settle(edit condition, flag, entry, edit has_read) is some(holds) {
        edit arm = if holds { then } else { otherwise }
        after = replace_in(edit arm, flag, entry, edit has_read)
        shape = arm.take_shape()
        return after
      }

      first = replace_in(edit then, flag, ways.if_true, edit has_read)
      first.union(replace_in(edit otherwise, flag, ways.if_false, edit has_read))
    }
    :repeat(header, body) => {
      inside = values_in_loop(header, body, flag, entry)
      spec written_header = header.header()
      spec written = body.block()
      if edit header is :as_long_as(condition)
          and settle(edit condition, flag, inside.at_header, edit has_read) is some(holds) {
        if not holds {
          shape = :nothing
          return inside.past
        }

        header = :forever
      }

      _ = replace_in(edit body, flag, inside.in_body, edit has_read)
      proof same_loops_given(header.header(), body.block(), written_header, written, flag, inside)
      inside.past
    }
    simple => values_after(simple, flag, entry)
  }
}

// Returns the condition's answer if these values settle that. Otherwise it drops the reads that it
// can.
fn settle<T: Owned>(
  edit condition: Clause<T>,
  flag: Flag,
  values: Values,
  edit has_read: Bool,
) -> Bool? {
  claim every machine: Machine<Int, T> {
    if values.cover(flag, machine) {
      decided = decide((old condition).condition(), machine)
      identical(decide(condition.condition(), machine), decided)
        and (result is none or identical(decided, (result == true, machine)))
    }
  }

  claim every piece: Piece<Int, T> {
    copies_in_condition(condition.condition(), piece)
      <= copies_in_condition((old condition).condition(), piece)
  }

  claim has_read == ((old has_read) or (result is none and reads_flag(condition.condition(), flag)))

  value = values.single() else {
    has_read = has_read or condition.reads(flag)
    return none
  }

  (plain, outcome) = replace(edit condition, :flag(flag)).with_value(flag, value)
  condition = plain
  has_read = has_read or (outcome.has_read and outcome.answer is none)
  outcome.answer
}
