// Checks on drawn trees what must hold of `remove_flags`, whichever flags go.

import exits
import ./interpreter { behavior }
import ./layout { layout_of }
import ./notation { Tree, parse, show }
import ./samples { flagged_tree, putting_off_tree, sample_trees, search_tree }
import ./unreachable { has_unreachable }

fn trees_with_flags(count: Int) -> List<Tree> {
  List.filled_by(count, seed => flagged_tree(u64(seed), 2 + seed % 14, 1 + seed % 3))
    + List.filled_by(count / 2, seed => putting_off_tree(u64(seed), 1 + seed % 7, 1 + seed % 3))
    + sample_trees(count / 10).map(tree => exits.single_exit(tree))
}

test "a flag that the single-exit form added goes, even if that form has been flattened" {
  trees = sample_trees(3000)
    + List.filled_by(6000, seed => search_tree(u64(seed), 2 + seed % 4))
    + List.filled_by(20_000, seed => flagged_tree(u64(seed), 4 + seed % 14, 1 + seed % 3))
  var added = 0
  for tree in trees {
    nested = exits.single_exit(tree)
    flag = exits.flags(nested).filter(flag => not exits.flags(tree).has(flag)).first() else continue
    added += 1

    // The last of these may have gained a second flag.
    for form in [nested, exits.flatten(nested), exits.single_exit(exits.flatten(nested))] {
      if exits.flags(exits.remove_flags(form)).any(left => not exits.flags(tree).has(left)) {
        panic("flag {flag} or a later one stays in {show(form)}")
      }
    }
  }

  expect added > 3000
}

test "removing flags keeps what runs, whatever the tests answer and the flags start as" {
  for tree in trees_with_flags(3000) {
    flat = exits.remove_flags(tree)
    for bits in 0..8 {
      flags = Map.of([0, 1, 2], flag => (flag, (bits >> flag) % 2 == 1))
      expect behavior(flat, 6, flags) == behavior(tree, 6, flags)
    }
  }
}

test "a loop that spins without running anything still spins once its flag has gone" {
  text = each(
    `flag0=true while flag0 { } x`,
    `flag0=false loop { if flag0 { break } } x`,
    `flag0=false while not flag0 { if a { flag0=true } while flag0 { continue } } x`,
  )
  flat = exits.remove_flags(parse(text))
  expect exits.flags(flat).is_empty() and behavior(flat) == behavior(parse(text))
}

test "removing flags gives a body that's flat, reachable and no deeper, with no new flag" {
  for tree in trees_with_flags(20_000) {
    flat = exits.remove_flags(tree)
    expect exits.flatten(flat) == flat
    expect not has_unreachable(flat)
    expect exits.nesting(flat) <= exits.nesting(tree)
    expect Set.of(exits.flags(tree)).has_all(Set.of(exits.flags(flat)))
  }
}

test "removing flags a second time changes nothing" {
  for tree in trees_with_flags(40_000) {
    flat = exits.remove_flags(tree)
    expect exits.remove_flags(flat) == flat
  }
}

test "removing flags copies nothing, and moves only throws and returned values across loops" {
  for tree in trees_with_flags(10_000) {
    (before, flat) = (layout_of(tree).names, exits.remove_flags(tree))
    words = Set.of(show(flat).words().map(word => copy word))
    var pairs = Set<(Int, Int)>()
    for name, now in layout_of(flat).names {
      if words.has("throw:{name}") or words.has("return:{name}") { continue }
      expect now.loops.size == before[name].loops.size
      for at, around in now.loops { pairs.add((around.number, before[name].loops[at].number)) }
    }

    // Each loop that's left stands for one of the body's, and no other loop does.
    expect Set.of(pairs.map(pair => pair.0)).size == pairs.size
    expect Set.of(pairs.map(pair => pair.1)).size == pairs.size
  }
}
