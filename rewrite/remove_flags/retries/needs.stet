// A quick way to see that a flag has to stay, which spares making its outline.
//
// A jump skips nothing of the user's, and no other flag. So if both values reach one of those, they
// always will, and a read that it leads to can never be settled. Most flags that stay have such a
// read. The search stops at the first, and leaves notes so that it needn't read a node twice.

import ../../tree { Flag }
import ../clauses { Clause, Head }
import ../nodes { Node, Shape }
import ../passages { Passage }
import ../values { Values, either_value, only }

// The values at some place. They're `mixed` if both have come there through the same deed.
data Reach { values: Values = Values {}, is_mixed: Bool = false }

fn Reach.union(self, other: Reach) -> Reach {
  Reach { values: @values.union(other.values), is_mixed: @is_mixed or other.is_mixed }
}

fn Reach.after_deed(self) -> Reach { Reach { ..self, is_mixed: @values == either_value } }

data Exits { at_end: Reach = Reach {}, at_break: Reach = Reach {}, at_continue: Reach = Reach {} }

fn Exits.union(self, other: Exits) -> Exits {
  Exits {
    at_end: @at_end.union(other.at_end),
    at_break: @at_break.union(other.at_break),
    at_continue: @at_continue.union(other.at_continue),
  }
}

// What came out of a node, for each flag and entry that it has been searched with.
pub type Notes = Map<(Flag, Reach), Exits>

// If this is false, the flag may still have to stay.
internal fn is_needed<T: Owned>(edit body: Node<T>, flag: Flag) -> Bool {
  claim identical(body.block(), (old body).block())

  exits_of(edit body, flag, Reach { values: either_value }) is none
}

// This and the functions below return none if they come to a read of mixed values.
fn exits_of<T: Owned>(edit node: Node<T>, flag: Flag, entry: Reach) -> Exits? {
  claim terminates
  claim identical(node.block(), (old node).block()),
    node.shape.weight() <= (old node).shape.weight()
  decreases (node.shape.weight(), 1)

  if entry.values.is_empty() or not node.flags.has(flag) { return exits_by(node.passage, entry) }
  if node.notes?.get((flag, entry)) is some(exits) { return exits }

  var notes = node.notes.take() else Box.of(Notes())
  var shape = node.take_shape()

  // allow(deep-input): it goes only as deep as the caller's tree, and any limit would be made up.
  found = exits_of_shape(edit shape, flag, entry)
  node.put_shape(shape)
  if found is some(exits) { notes[(flag, entry)] = exits }
  node.notes = notes
  found
}

fn exits_of_shape<T: Owned>(edit shape: Shape<T>, flag: Flag, entry: Reach) -> Exits? {
  claim identical(shape.block(), (old shape).block()), shape.weight() <= (old shape).weight()
  decreases (shape.weight(), 0)

  match edit shape {
    :sequence(first, second) => {
      early = try exits_of(edit first, flag, entry)
      Exits { ..early, at_end: Reach {} }.union(try exits_of(edit second, flag, early.at_end))
    }
    :branch(condition, then, otherwise) => {
      (if_true, if_false) = try ways_out(condition, flag, entry)
      first = try exits_of(edit then, flag, if_true)
      first.union(try exits_of(edit otherwise, flag, if_false))
    }
    :repeat(header, body) => {
      var at_header = entry, past = Reach {}

      // A first round may bring the other value, and a second may mix the two.
      for _ in 0..3 {
        (inside, outside) = try ways_from_header(header, flag, at_header)
        round = try exits_of(edit body, flag, inside)
        at_header = at_header.union(round.at_end).union(round.at_continue)
        past = outside.union(round.at_break)
      }

      Exits { at_end: past }
    }
    :set_flag(set, value) if set == flag => Exits { at_end: Reach { values: only(value) } }
    simple => exits_by(simple.passage(), entry)
  }
}

// A statement that could move doesn't count as a deed.
fn exits_by(passage: Passage, entry: Reach) -> Exits {
  after = if passage.deeds is :others { entry.after_deed() } else { entry }
  Exits {
    at_end: if passage.finishes { after } else { Reach {} },
    at_break: if passage.breaks > 0 { after } else { Reach {} },
    at_continue: if passage.continues > 0 { after } else { Reach {} },
  }
}

// Returns what reaches the loop's body, and what leaves by its header.
fn ways_from_header<T: Owned>(header: Head<T>, flag: Flag, entry: Reach) -> (Reach, Reach)? {
  match header {
    :forever => (entry, Reach {})
    :as_long_as(condition) => ways_out(condition, flag, entry)
    :over(_) => (entry.after_deed(), entry.after_deed())
  }
}

// Returns what leaves the condition if it holds, and what leaves if it doesn't.
fn ways_out<T: Owned>(condition: Clause<T>, flag: Flag, entry: Reach) -> (Reach, Reach)? {
  match condition {
    :flag(read) if read == flag => {
      if entry.is_mixed { return none }
      (
        Reach { values: entry.values.intersection(only(true)) },
        Reach { values: entry.values.intersection(only(false)) },
      )
    }
    :test(_) | :flag(_) => (entry.after_deed(), entry.after_deed())
    :negated(inner) => {
      (if_true, if_false) = try ways_out(inner, flag, entry)
      (if_false, if_true)
    }
    :pair(pair) => {
      (holds, does_not) = try ways_out(pair.first, flag, entry)
      (stops, goes_on) = if pair.stops_on { (holds, does_not) } else { (does_not, holds) }
      (if_true, if_false) = if pair.done.has(flag) {
        (goes_on.after_deed(), goes_on.after_deed())
      } else {
        try ways_out(pair.second, flag, goes_on)
      }

      if pair.stops_on {
        (if_true.union(stops), if_false)
      } else {
        (if_true, if_false.union(stops))
      }
    }
  }
}
