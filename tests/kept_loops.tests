// Checks that a body that gets a flag keeps its loops as its author wrote them.

import exits
import ./layout { Layout, layout_of }
import ./notation { Tree, parse, show }
import ./samples { dense_tree, sample_trees, search_tree }
import ./unreachable { has_unreachable }

fn headers_of_loops(layout: Layout) -> List<List<Text>> {
  layout.loops.map(inside => inside.headers()).sorted()
}

// Fusing a loop's breaks would add a continue, or move something of the loop's into a branch.
// There may be fewer continues, since guards in a row that only jump are joined.
fn keeps_loops(nested: Tree, tree: Tree) -> Bool {
  (now, before) = (layout_of(nested), layout_of(tree))
  headers_of_loops(now) == headers_of_loops(before)
    and now.continues <= before.continues
    and before.names.all((name, was) => {
      now.names[name].headers() == was.headers()
        and (was.loops.is_empty() or now.names[name].branches <= was.branches)
    })
}

// Checks the trees that get a flag, and returns how many do. A tree with unreachable statements may
// lose whole loops, so those are left out.
fn check(trees: List<Tree>) -> Int {
  trees.filter(tree => not has_unreachable(tree)).count(tree => {
    nested = exits.single_exit(tree)
    has_new_flag =
      nested.first() is some(:set_flag(flag, false)) and not show(tree).contains("flag{flag}")
    if has_new_flag and not keeps_loops(nested, tree) {
      panic("a loop is reshaped in {show(tree)}")
    }

    has_new_flag
  })
}

test "with a new flag, each loop keeps its header, its breaks and just its own statements" {
  expect check(sample_trees(6000)) > 3000
}

test "with a new flag, a small body that's mostly loops keeps them as they were" {
  may_throw = each(false, true)
  expect check(List.filled_by(60_000, seed => dense_tree(u64(seed), 3 + seed % 8, 0.6, may_throw)))
    > 3000
}

test "with a new flag, a loop that's full of breaks is kept as it was" {
  expect check(List.filled_by(40_000, seed => search_tree(u64(seed), 2 + seed % 3))) > 3000
}

// The inner loop leads to a break, but so does the other arm. Few drawn trees have this shape.
test "loops are kept as they were if a break in a branch's other arm calls for the new flag" {
  text = each(
    `loop { if t1 { if t2 { while t3 { return } break } } else { if t4 { break } } return } s5`,
    `loop { if t1 { if t2 { break } } else { if t3 { while t4 { return } break } } return } s5`,
  )
  expect check([parse(text)]) == 1
}
