// Checks that a body gets a flag only if it can't do without one.

import exits
import ./flow_graph { needs_flag }
import ./interpreter { behavior }
import ./notation { Tree, parse, show }
import ./samples { dense_tree, layered_tree, search_tree }

fn gets_flag(tree: Tree) -> Bool { show(exits.single_exit(tree)).contains("flag") }

// Compares the rewrite with the model, and returns how many of the trees need a flag.
fn compare(trees: List<Tree>) -> Int {
  trees.count(tree => {
    has_flag = gets_flag(tree)
    is_needed = needs_flag(tree)
    if has_flag and not is_needed { panic("the flag isn't needed in {show(tree)}") }

    // This way round, it's the model that's being checked.
    if is_needed and not has_flag { panic("the model wants a flag in {show(tree)}") }
    is_needed
  })
}

test "a body without loops gets a flag exactly when it needs one" {
  flagged = compare(List.filled_by(30_000, seed => dense_tree(u64(seed), 3 + seed % 7, 0.0)))

  // Both answers have to be common, or the comparison would show little.
  expect 3000 < flagged < 27_000
}

test "a body with loops gets a flag exactly when it needs one" {
  loop_chance = each(0.3, 0.6)
  flagged =
    compare(List.filled_by(30_000, seed => dense_tree(u64(seed), 2 + seed % 10, loop_chance)))
  expect 3000 < flagged < 27_000
}

test "a body with throws gets a flag exactly when it needs one" {
  loop_chance = each(0.0, 0.3, 0.6)
  flagged = compare(
    List.filled_by(
      30_000,
      seed => dense_tree(u64(seed), 3 + seed % 10, loop_chance, may_throw: true),
    )
  )
  expect 3000 < flagged < 27_000
}

test "a body with loops in both arms of a branch gets a flag exactly when it needs one" {
  may_throw = each(false, true)
  flagged = compare(List.filled_by(10_000, seed => layered_tree(u64(seed), may_throw)))
  expect 1000 < flagged < 9000
}

test "a loop that's full of breaks gets a flag exactly when it needs one" {
  flagged = compare(List.filled_by(40_000, seed => search_tree(u64(seed), 2 + seed % 3)))
  expect 4000 < flagged < 36_000
}

// This needs no model. If either form can do without a flag, then so can the other.
test "flattening a body first neither costs it a flag nor saves it one" {
  may_throw = each(false, true)
  trees =
    List.filled_by(30_000, seed => dense_tree(u64(30_000 + seed), 4 + seed % 10, 0.3, may_throw))
  differing = trees.first_where(tree => gets_flag(exits.flatten(tree)) != gets_flag(tree))
  expect differing.map(tree => show(tree)) == none
}

// These are the four examples of rule 5 in NOTES.md.
test "a flag isn't avoided by stretching, shrinking, fusing or dropping loops" {
  (body, without_flag) = each(
    (
      `while a { x } if b { y if c { return } } z`,
      `loop { if a { x continue } if b { y if c { break } } z break }`,
    ),
    (
      `for a { loop { x if b { continue } if c { return } break } y }`,
      `for a { loop { x if not b { break } } if c { break } y }`,
    ),
    (`loop { while a { if b { return } } x }`, `loop { if a { if b { break } } else { x } }`),
    (`if a { loop { if b { return } break } } x`, `if not a or not b { x }`),
  )
  expect behavior(parse(without_flag)) == behavior(parse(body))
  expect gets_flag(parse(body))
}
