// Checks which flags go, and what's left, against the model in flag_model.tests.

import exits
import ./flag_model { can_go, can_go_somehow, goes_by_true, without_flags, without_jump_flags }
import ./notation { Tree, show }
import ./samples { flagged_tree, putting_off_tree }

// Takes out the model's flags and flattens, again and again until nothing changes.
pub fn wanted_from(tree: Tree) -> Tree {
  flat = exits.flatten(without_flags(tree, exits.flags(tree)))
  if flat == tree { flat } else { wanted_from(flat) }
}

test "the result is the model's, flattened" {
  flag_count = each(1, 2, 3)
  var gone = 0, kept = 0
  for seed in 0..20_000 {
    tree = flagged_tree(u64(seed), 2 + seed % 12, flag_count)
    flat = exits.remove_flags(tree)
    wanted = wanted_from(tree)
    if flat != wanted {
      panic("{show(tree)} gives {show(flat)}, and not {show(wanted)}")
    }

    gone += exits.flags(tree).size - exits.flags(flat).size
    kept += exits.flags(flat).size
  }

  // Both answers have to be common, or the comparison would show little.
  expect gone > 3000 and kept > 3000
}

test "and so it is where flags put off a throw or a returned value" {
  flag_count = each(1, 2, 3)
  var moved = 0, kept = 0
  for seed in 0..6000 {
    tree = putting_off_tree(u64(seed), 1 + seed % 7, flag_count)
    flat = exits.remove_flags(tree)
    wanted = wanted_from(tree)
    if flat != wanted {
      panic("{show(tree)} gives {show(flat)}, and not {show(wanted)}")
    }

    left = exits.flags(flat).size
    moved += exits.flags(without_jump_flags(tree, exits.flags(tree))).size - left
    kept += left
  }

  expect moved > 300 and kept > 1000
}

// A flag that stays is only tried again after a change near it, so these are long enough to have
// changes that are far off too.
test "and where there are many flags" {
  var gone = 0, kept = 0
  for seed in 0..1500 {
    tree = if seed % 2 == 0 {
      flagged_tree(u64(seed), 10 + seed % 20, 8)
    } else {
      putting_off_tree(u64(seed), 6 + seed % 10, 8)
    }

    flat = exits.remove_flags(tree)
    expect flat == wanted_from(tree)
    gone += exits.flags(tree).size - exits.flags(flat).size
    kept += exits.flags(flat).size
  }

  expect gone > 1500 and kept > 500
}

test "whether jumps are enough doesn't depend on the order in which they're written" {
  for seed in 20_000..40_000 {
    tree = flagged_tree(u64(seed), 2 + seed % 12, 1)
    expect exits.flags(without_jump_flags(tree, [0])).is_empty() == can_go(tree, 0, u64(seed))
  }
}

test "if jumps are enough for all of a body's flags, nothing moves" {
  var enough = 0
  for seed in 20_000..40_000 {
    tree = flagged_tree(u64(seed), 2 + seed % 12, 1 + seed % 3)
    jumping = without_jump_flags(tree, exits.flags(tree))
    if not exits.flags(jumping).is_empty() { continue }

    enough += 1
    expect exits.remove_flags(tree) == exits.flatten(jumping)
  }

  expect enough > 3000
}

test "no other order of jumps and moves would free a flag, or spare a move for false" {
  var kept = 0, moved_for_false = 0
  for seed in 0..15_000 {
    tree = putting_off_tree(u64(seed), 2 + seed % 4, 1)
    if not exits.flags(exits.remove_flags(tree)).is_empty() {
      kept += 1
      if can_go_somehow(tree, 0, [true, false]) { panic("the flag could go from {show(tree)}") }
    } else if not goes_by_true(tree, 0) {
      moved_for_false += 1
      if can_go_somehow(tree, 0, [true]) { panic("moves for true would do in {show(tree)}") }
    }
  }

  expect kept > 3000 and moved_for_false > 300
}
