import exits { Jump, OutsideLoop }
import ./interpreter { behavior }
import ./notation { Tree, parse, show }
import ./rewrites { flat }
import ./samples { names_in, sample_trees }
import ./unreachable { stops }

// An else that follows an exit is removed.
test flat {
  ""                                         => ""
  `if a { x return } else { y } z`           => `if a { x return } y z`
  `if a { return:v } else { if b { return:w } else { x } } y` => `if a { return:v } if b { return:w } x y`
  `while a { if b { break } else { x } y }`  => `while a { if b { break } x y }`
  `if a { loop { x } } else { for b { y } }` => `if a { loop { x } } for b { y }`
}

// Conditions are inverted.
test flat {
  `if a { x } else { return } y`                => `if not a { return } x y`
  `if not not a { x } else { return } y`        => `if not a { return } x y`
  `if not a { } else { x } y`                   => `if a { x } y`
  `if a and not b or c { x } else { return } y` => `if ( not a or b ) and not c { return } x y`
}

// Nested tests are merged, unless something else is between or beside them.
test flat {
  `if a { if b or c { if d { x } } } y` => `if a and ( b or c ) and d { x } y`
  `if a { x if b { y } } z`             => `if a { x if b { y } } z`
  `if a { if b { x } else { y } } z`    => `if a { if b { x } else { y } } z`
  `if a { if b { x } } else { y } z`    => `if a { if b { x } } else { y } z`
}

// At the end of a function or a loop, or before a jump, the lighter arm becomes a guard.
test flat {
  `if a { x y }`                                  => `if not a { return } x y`
  `if a { x if b { y z } else { w } } else { u }` => `if not a { u return } x if not b { w return } y z`
  `for a { if b { x y } } z`                      => `for a { if not b { continue } x y } z`
  `loop { if b { x y } break } z`                 => `loop { if not b { break } x y break } z`
  `if a { x y return:v } else { return:w }`       => `if not a { return:w } x y return:v`
  `if a { result:v } else { result:w }`           => `if a { return:v } return:w`
  `x return`                                      => `x`
}

// An arm that exits changes places with what follows it, but only if that's shallower.
test flat {
  `if a { if b { return:u } return:v } return:w`      => `if not a { return:w } if b { return:u } return:v`
  `if a { for b { x } return } y`                     => `if not a { y return } for b { x }`
  `if a { loop { x } } else { y } z`                  => `if not a { y z return } loop { x }`
  `if a { x y return:v } return:w`                    => `if a { x y return:v } return:w`
  `if a { for b { x } return } for c { y }`           => `if a { for b { x } return } for c { y }`
  `if a { z if b { for c { x } return } y } return:v` => `if a { z if b { for c { x } return } y } return:v`
}

// That includes what only follows the guard once an else has been removed.
test flat {
  `if a { return } else { if b { for c { x } return } } y`                          => `if a { return } if not b { y return } for c { x }`
  `for d { if a { if b { for c { x } break } } else { break } y }`                  => `for d { if not a { break } if not b { y continue } for c { x } break }`
  `if a { return } else { if b { return } else { if c { for d { x } return } } } y` => `if a { return } if b { return } if not c { y return } for d { x }`
}

// No guard is made for one simple statement, or where it would need a copy of what follows.
test flat {
  `if a { if b { x } }`   => `if a and b { x }`
  `if a { x } else { y }` => `if a { x } else { y }`
  `if a { x y } return:v` => `if a { x y } return:v`
}

// What can never run is dropped, but a test with nothing in its arms still runs.
test flat {
  `x return:v y`                          => `x return:v`
  `if a { return:v } else { return:w } x` => `if a { return:v } return:w`
  `if a { } x`                            => `if a { } x`
}

fn ends_in_exit(block: Tree) -> Bool {
  block.last() is some(:jump(_) | :return_value(_) | :throw(_))
}

fn is_flat(block: Tree) -> Bool {
  block.all(statement => match statement {
    :branch(_, [:branch(_, _, [])], []) => false
    :branch(_, then, []) => is_flat(then)
    :branch(_, then, otherwise) =>
      not then.is_empty() and [then, otherwise].all(arm => is_flat(arm) and not ends_in_exit(arm))
    :repeat(_, body) => is_flat(body)
    else => true
  })
}

test "flattening leaves no else beside an exit, and no nested tests to merge" {
  for tree in sample_trees(3000) { expect is_flat(exits.flatten(tree)) }
}

fn is_finished_body(body: Tree, ending: Jump) -> Bool {
  body.last() != :jump(ending) and is_finished(body, ending)
}

// Says whether none of the steps that README.md and NOTES.md list is left to take. Reaching the end
// of the block amounts to the jump `ending`, if there is one.
fn is_finished(block: Tree, ending: Jump?) -> Bool {
  for at, statement in block {
    rest = copy block[at + 1..]
    next: Jump? = match rest {
      [] => ending
      [:jump(jump), ..] => jump
      else => none
    }

    has_work_left = match statement {
      :branch(_, then, otherwise) if then.any(inner => stops(inner)) => {
        rest_exits = ending is not none or rest.any(later => stops(later))
        is_deeper = exits.nesting(then) > exits.nesting(rest)
        not otherwise.is_empty() or (is_deeper and rest_exits) or not is_finished(then, next)
      }
      :branch(_, then, otherwise) => [then, otherwise].any(arm => {
        could_be_guarded = next is not none and (arm.size > 1 or exits.nesting(arm) > 0)
        could_be_guarded or arm.any(inner => stops(inner)) or not is_finished(arm, next)
      })
      :repeat(_, body) => not is_finished_body(body, :next_iteration)
      :set_result(_) => next == :exit_function
      else => false
    }

    if has_work_left or (stops(statement) and not rest.is_empty()) { return false }
  }

  true
}

fn finished(text: Text) -> Bool { is_finished_body(parse(text), :exit_function) }

test finished {
  `if a { return } if not b { y return } for c { x }` => true
  `if a { return } if b { for c { x } return } y` => false
  `if a { x } else { return } y`                  => false
  `for a { if b { x y } }`                        => false
  `loop { x } y`                                  => false
  `x return`                                      => false
  `result:v`                                      => false
}

test "flattening is finished, so that flattening again changes nothing" {
  for tree in sample_trees(6000) {
    once = exits.flatten(tree)
    if not is_finished_body(once, :exit_function) { panic("there's work left in {show(tree)}") }
    expect show(exits.flatten(once)) == show(once)
  }
}

test "flattening refuses a jump outside any loop" {
  expect flat(each(`break`, `if a { continue }`, `loop { } break`)) fails OutsideLoop {}
}

test "flattening keeps the behavior, copies nothing and nests no deeper" {
  for tree in sample_trees(3000) {
    flattened = exits.flatten(tree)
    expect behavior(flattened) == behavior(tree)
    expect Set.of(names_in(flattened)).size == names_in(flattened).size
    expect exits.nesting(flattened) <= exits.nesting(tree)
  }
}
