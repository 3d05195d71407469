// Checks which flags go, and what's left, against the model in flag_model.tests.

import exits
import ./flag_model { can_go, can_go_somehow, goes_by_true, without_flags, without_jump_flags }
import ./notation { Tree, show }
import ./samples { flagged_tree, putting_off_tree, sample_trees }

// Takes out the model's flags and flattens, again and again until nothing changes.
fn wanted_from(tree: Tree) -> Tree {
  flat = exits.flatten(without_flags(tree, exits.flags(tree)))
  if flat == tree { flat } else { wanted_from(flat) }
}

// How many flags went from some trees, and how many stayed.
data Tally { gone: Int = 0, kept: Int = 0 }

fn compare_with_model(trees: List<Tree>) -> Tally {
  var tally = Tally {}
  for tree in trees {
    (flat, wanted) = (exits.remove_flags(tree), wanted_from(tree))
    if flat != wanted {
      panic("{show(tree)} gives {show(flat)}, and not {show(wanted)}")
    }

    tally.gone += exits.flags(tree).size - exits.flags(flat).size
    tally.kept += exits.flags(flat).size
  }

  tally
}

test "removing flags gives what the model does, flattened" {
  flag_count = each(1, 2, 3)
  tally = compare_with_model(
    List.filled_by(20_000, seed => flagged_tree(u64(seed), 2 + seed % 12, flag_count))
  )

  // Both answers have to be common, or the comparison would show little.
  expect tally.gone > 3000 and tally.kept > 3000
}

test "removing flags that put off a throw or a returned value gives what the model does" {
  flag_count = each(1, 2, 3)
  trees = List.filled_by(6000, seed => putting_off_tree(u64(seed), 1 + seed % 7, flag_count))
  tally = compare_with_model(trees)
  kept_by_jumps = trees.sum(tree => exits.flags(without_jump_flags(tree, exits.flags(tree))).size)
  moved = kept_by_jumps - tally.kept
  expect moved > 300 and tally.kept > 1000
}

// A flag that stays is only tried again after a change near it, so these are long enough to have
// changes that are far off too.
test "removing flags from a body that has eight gives what the model does" {
  trees = List.filled_by(1500, seed => if seed % 2 == 0 {
    flagged_tree(u64(seed), 10 + seed % 20, 8)
  } else {
    putting_off_tree(u64(seed), 6 + seed % 10, 8)
  })

  tally = compare_with_model(trees)
  expect tally.gone > 1500 and tally.kept > 500
}

test "removing flags from a single-exit form gives what the model does" {
  _ = compare_with_model(sample_trees(500).map(tree => exits.single_exit(tree)))
}

test "whether jumps are enough doesn't depend on the order in which they're written" {
  for seed in 20_000..40_000 {
    tree = flagged_tree(u64(seed), 2 + seed % 12, 1)
    expect exits.flags(without_jump_flags(tree, [0])).is_empty() == can_go(tree, 0, u64(seed))
  }
}

test "if jumps are enough for all of a body's flags, nothing moves" {
  var enough = 0
  for seed in 20_000..40_000 {
    tree = flagged_tree(u64(seed), 2 + seed % 12, 1 + seed % 3)
    jumping = without_jump_flags(tree, exits.flags(tree))
    if not exits.flags(jumping).is_empty() { continue }

    enough += 1
    expect exits.remove_flags(tree) == exits.flatten(jumping)
  }

  expect enough > 3000
}

test "no other order of jumps and moves would free a flag, or spare a move for false" {
  var kept = 0, moved_for_false = 0
  for seed in 0..15_000 {
    tree = putting_off_tree(u64(seed), 2 + seed % 4, 1)
    if not exits.flags(exits.remove_flags(tree)).is_empty() {
      kept += 1
      if can_go_somehow(tree, 0, [true, false]) { panic("the flag could go from {show(tree)}") }
    } else if not goes_by_true(tree, 0) {
      moved_for_false += 1
      if can_go_somehow(tree, 0, [true]) { panic("moves for true would do in {show(tree)}") }
    }
  }

  expect kept > 3000 and moved_for_false > 300
}
