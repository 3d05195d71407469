import exits
import ./interpreter { behavior }
import ./notation { parse, show }
import ./samples { random_tree }

test "guard clauses come back from their single-exit form" {
  text = each(
    `if a { return:u } x if b { return:v } y return:w`,
    `if not a { return } x y`,
    `if a or b { x return } y z`,
  )
  expect show(exits.flatten(exits.single_exit(parse(text)))) == text
}

test "`flatten` and `single_exit` each accept what the other gives, flags and all" {
  may_throw = each(false, true)
  for seed in 3000..4000 {
    var tree = random_tree(u64(seed), may_throw)
    wanted = behavior(tree)
    for _ in 0..2 {
      nested = exits.single_exit(tree)
      tree = exits.flatten(nested)
      expect behavior(nested) == wanted and behavior(tree) == wanted
    }
  }
}

test "a flag that was set before the body starts keeps its meaning" {
  for seed in 4000..6000 {
    var tree = random_tree(u64(seed))
    if tree.first() is not some(:set_flag(0, false)) { continue }
    _ = tree.remove(0)

    for value in [false, true] {
      flags = Map.of_pairs([(0, value)])
      wanted = behavior(tree, flags: flags)
      expect behavior(exits.single_exit(tree), flags: flags) == wanted
      expect behavior(exits.flatten(tree), flags: flags) == wanted
    }
  }
}
