import exits
import ./interpreter { behavior }
import ./notation { parse, show }
import ./samples { random_tree }

test "guard clauses come back from their single-exit form" {
  text = each(
    `if a { return:u } x if b { return:v } y return:w`,
    `if not a { return } x y`,
    `if a or b { x return } y z`,
  )
  expect show(exits.flatten(exits.single_exit(parse(text)))) == text
}

test "each rewrite accepts what the other one gives, flags and all" {
  for seed in 3000..4000 {
    var tree = random_tree(u64(seed))
    wanted = behavior(tree)
    for _ in 0..2 {
      nested = exits.single_exit(tree)
      tree = exits.flatten(nested)
      expect behavior(nested) == wanted and behavior(tree) == wanted
    }
  }
}
