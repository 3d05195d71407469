// A quick way to see that a flag has to stay, which spares making its outline.
//
// A jump skips nothing of the user's, and no other flag. So if both values reach one of those, they
// always will, and a read that it leads to can never be settled. Most flags that stay have such a
// read. The search stops at the first, and leaves notes so that it needn't read a node twice.
//
// It's the same walk as in values.stet, and its functions are named to match. They're apart since
// that one follows each value by itself, so as to read a loop's body only once. Being mixed is a
// fact about both values together, so this one has to follow what really enters each node.

import ../../tree { Flag }
import ../clauses { Clause, Head }
import ../flows { Flow, Outflow, Split }
import ../nodes { Node, Shape }
import ../passages { Passage }
import ../values { Values, either_value, only }

// The values at some place. They're `mixed` if both have come there through the same deed.
data Reach { values: Values = Values {}, is_mixed: Bool = false }

pub Reach is Flow {
  inline fn unreached() -> Reach { Reach {} }

  fn union(self, other: Reach) -> Reach {
    Reach { values: @values.union(other.values), is_mixed: @is_mixed or other.is_mixed }
  }
}

fn Reach.after_deed(self) -> Reach { Reach { ..self, is_mixed: @values == either_value } }

// What came out of a node, for each flag and entry that it has been searched with.
pub type Notes = Map<(Flag, Reach), Outflow<Reach>>

// If this is false, the flag may still have to stay.
internal fn is_needed<T: Owned>(edit body: Node<T>, flag: Flag) -> Bool {
  claim identical(body.block(), (old body).block())

  outflow_of(edit body, flag, Reach { values: either_value }) is none
}

// This and the functions below return none if they come to a read of mixed values.
fn outflow_of<T: Owned>(edit node: Node<T>, flag: Flag, entry: Reach) -> Outflow<Reach>? {
  claim terminates
  claim identical(node.block(), (old node).block()),
    node.shape.weight() <= (old node).shape.weight()
  decreases (node.shape.weight(), 1)

  if entry.values.is_empty() or not node.flags.has(flag) {
    return outflow_of_passage(node.passage, entry)
  }

  if node.notes?.get((flag, entry)) is some(outflow) { return outflow }

  var notes = node.notes.take() else Box.of(Notes())
  var shape = node.take_shape()

  // allow(deep-input): it goes only as deep as the caller's tree, and any limit would be made up.
  found = outflow_of_shape(edit shape, flag, entry)
  node.put_shape(shape)
  if found is some(outflow) { notes[(flag, entry)] = outflow }
  node.notes = notes
  found
}

fn outflow_of_shape<T: Owned>(edit shape: Shape<T>, flag: Flag, entry: Reach) -> Outflow<Reach>? {
  claim identical(shape.block(), (old shape).block()), shape.weight() <= (old shape).weight()
  decreases (shape.weight(), 0)

  match edit shape {
    :sequence(first, second) => {
      early = try outflow_of(edit first, flag, entry)
      early.followed_by(try outflow_of(edit second, flag, early.at_end))
    }
    :branch(condition, then, otherwise) => {
      ways = try split(condition, flag, entry)
      first = try outflow_of(edit then, flag, ways.if_true)
      first.union(try outflow_of(edit otherwise, flag, ways.if_false))
    }
    :repeat(header, body) => {
      var at_header = entry, past = Reach {}

      // A first round may bring the other value, and a second may mix the two.
      for _ in 0..3 {
        ways = try split_at_header(header, flag, at_header)
        round = try outflow_of(edit body, flag, ways.if_true)
        at_header = at_header.union(round.at_end).union(round.at_continue)
        past = ways.if_false.union(round.at_break)
      }

      Outflow { at_end: past }
    }
    :set_flag(set, value) if set == flag => Outflow { at_end: Reach { values: only(value) } }
    simple => outflow_of_passage(simple.passage(), entry)
  }
}

// A statement that could move doesn't count as a deed.
fn outflow_of_passage(passage: Passage, entry: Reach) -> Outflow<Reach> {
  Outflow.of(passage, if passage.deeds is :others { entry.after_deed() } else { entry })
}

fn either_way(entry: Reach) -> Split<Reach> {
  Split { if_true: entry.after_deed(), if_false: entry.after_deed() }
}

fn split_at_header<T: Owned>(header: Head<T>, flag: Flag, entry: Reach) -> Split<Reach>? {
  match header {
    :forever => Split { if_true: entry, if_false: Reach {} }
    :as_long_as(condition) => split(condition, flag, entry)
    :over(_) => either_way(entry)
  }
}

fn split<T: Owned>(condition: Clause<T>, flag: Flag, entry: Reach) -> Split<Reach>? {
  match condition {
    :flag(read) if read == flag => {
      if entry.is_mixed { return none }
      Split {
        if_true: Reach { values: entry.values.intersection(only(true)) },
        if_false: Reach { values: entry.values.intersection(only(false)) },
      }
    }
    :test(_) | :flag(_) => either_way(entry)
    :negated(inner) => (try split(inner, flag, entry)).opposite()
    :pair(pair) => {
      early = try split(pair.first, flag, entry)
      (skipping, onward) = (early.on(pair.stops_on), early.on(not pair.stops_on))
      late = if pair.done.has(flag) {
        either_way(onward)
      } else {
        try split(pair.second, flag, onward)
      }

      late.rejoined(pair.stops_on, skipping)
    }
  }
}
