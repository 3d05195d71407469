// Finds the flags whose outlines may have changed when another flag went.
//
// All that an outline has of a node without its flag is that node's passage. So a change goes no
// further than the first node around it whose passage is as it was.

import ../../tree { Flag }
import ../flag_sets { FlagSet }
import ../nodes { Node }
import ../passages { Passage }

// What a node was like before a flag went. It only goes into those that use the flag.
internal data Snapshot { passage: Passage, inside: Inside }

type Inside = unused | read_here | one(Snapshot) | two(Snapshot, Snapshot)

internal fn snapshot_of<T: Owned>(node: Node<T>, flag: Flag) -> Snapshot {
  claim terminates

  if not node.flags.has(flag) { return Snapshot { passage: node.passage, inside: :unused } }

  inside: Inside = match node.shape {
    :branch(condition, _, _) | :repeat(:as_long_as(condition), _) if condition.reads(flag) =>
      :read_here

    // allow(deep-input): it goes only as deep as the caller's tree, and any limit would be made up.
    :repeat(_, body) => :one(snapshot_of(body, flag))
    :sequence(first, second) | :branch(_, first, second) =>
      :two(snapshot_of(first, flag), snapshot_of(second, flag))
    else => :unused
  }

  Snapshot { passage: node.passage, inside }
}

// Adds the flags of each outermost node that has lost a read, or holds one with a new passage.
internal fn Snapshot.find_changes<T: Owned>(self, node: Node<T>, edit changed: List<FlagSet>) {
  claim terminates

  match (@inside, node.shape) {
    (:unused, _) => {}

    // allow(deep-input): it goes only as deep as the caller's tree, and any limit would be made up.
    (:one(was), :repeat(_, body)) if was.passage == body.passage =>
      was.find_changes(body, edit changed)
    (:two(early, late), :sequence(first, second) | :branch(_, first, second))
        if early.passage == first.passage and late.passage == second.passage => {
      early.find_changes(first, edit changed)
      late.find_changes(second, edit changed)
    }
    else => changed.push(node.flags)
  }
}
