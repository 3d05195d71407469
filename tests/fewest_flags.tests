// Checks that a body gets a flag only if it can't do without one.

import exits
import ./flow_graph { Verdict, flag_verdict }
import ./interpreter { behavior }
import ./notation { Tree, parse, show }
import ./samples { dense_tree }

// Compares the rewrite with the model, and counts the model's verdicts.
fn compare(trees: List<Tree>) -> Map<Verdict, Int> {
  var counts = Map.of(Verdict.all, verdict => (verdict, 0))
  for tree in trees {
    has_flag = show(exits.single_exit(tree)).contains("flag")
    verdict = flag_verdict(tree)
    if has_flag and verdict is :avoidable { panic("the flag isn't needed in {show(tree)}") }

    // This way round, it's the model that's being checked.
    if not has_flag and verdict is :needed { panic("the model wants a flag in {show(tree)}") }
    counts.increment(verdict)
  }

  counts
}

test "a body without loops gets a flag exactly when it needs one" {
  counts = compare(List.filled_by(30_000, seed => dense_tree(u64(seed), 3 + seed % 7, 0.0)))

  // Both answers have to be common, or the comparison would show little.
  expect 3000 < counts[:needed] < 27_000
  expect counts[:takes_fusing] == 0
}

test "so does a body with loops, unless avoiding it would take fusing breaks" {
  loop_chance = each(0.3, 0.6)
  counts =
    compare(List.filled_by(30_000, seed => dense_tree(u64(seed), 2 + seed % 10, loop_chance)))

  // The model leaves the answer open for few of them.
  expect 3000 < counts[:needed] < 27_000
  expect counts[:takes_fusing] < 1500
}

// These are the open question in NOTES.md. If one of them loses its flag, rewrite that note.
test "a flag isn't avoided by stretching or shrinking a loop" {
  (body, without_flag) = each(
    (
      `while a { x } if b { y if c { return } } z`,
      `loop { if a { x continue } if b { y if c { break } } z break }`,
    ),
    (
      `for a { loop { x if b { continue } if c { return } break } y }`,
      `for a { loop { x if not b { break } } if c { break } y }`,
    ),
  )
  expect behavior(parse(without_flag)) == behavior(parse(body))
  expect show(exits.single_exit(parse(body))).contains("flag")
}
