// Checks that no rewrite writes a statement that can't be reached, which some targets refuse.

import exits { Statement }
import ./notation { Tree, parse, show }
import ./rewrites { single }
import ./samples { sample_trees }

// Each arm gains a break, so the last return doesn't become one.
test single {
  `while a { if c { while d { return } } else { while e { return } } return }` => `while a { if c { while d { break } break } else { while e { break } break } }`
}

// Says whether control can't get past the statement.
pub fn stops(statement: Statement<Text, Text>) -> Bool {
  match statement {
    :jump(_) | :return_value(_) | :throw(_) => true
    :branch(_, then, otherwise) => [then, otherwise].all(arm => arm.any(inner => stops(inner)))
    :repeat(:forever, body) => not breaks(body)
    else => false
  }
}

fn breaks(block: Tree) -> Bool {
  block.any(statement => match statement {
    :branch(_, then, otherwise) => breaks(then) or breaks(otherwise)
    else => statement is :jump(:exit_loop)
  })
}

pub fn has_unreachable(block: Tree) -> Bool {
  for at, statement in block {
    is_inside = match statement {
      :branch(_, then, otherwise) => has_unreachable(then) or has_unreachable(otherwise)
      :repeat(_, body) => has_unreachable(body)
      else => false
    }

    if is_inside or (stops(statement) and at < block.size - 1) { return true }
  }

  false
}

fn is_refused(text: Text) -> Bool { has_unreachable(parse(text)) }

test is_refused {
  `if a { throw:e x }`                           => true
  `for a { if b { break } else { continue } x }` => true
  `loop { for a { break } } x`                   => true
  `loop { if a { break } } x`                    => false
  `while a { return:v } if b { return } x`       => false
}

test "no rewritten body has an unreachable statement" {
  for tree in sample_trees(6000) {
    expect not has_unreachable(exits.flatten(tree))

    // A body with no early return comes back as it is.
    if exits.has_early_return(tree) and has_unreachable(exits.single_exit(tree)) {
      panic("there's an unreachable statement in the single-exit form of {show(tree)}")
    }
  }
}
