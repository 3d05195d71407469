// Where a tree's statements and tests are, so that a rewrite can be checked for what it moves.

import ./notation { Tree, show }
import ./samples { names_in }

// Loops are numbered as they're met.
pub data Loop { number: Int, header: Text }

// The loops around a point, and how many branches it's in within the innermost.
pub data Position { loops: List<Loop> = [], branches: Int = 0 }

pub fn Position.headers(self) -> List<Text> { @loops.map(around => around.header) }

// `loops` has the position of each loop's body. A header's tests count as being there too.
pub data Layout {
  names: Map<Text, Position> = Map(),
  loops: List<Position> = [],
  continues: Int = 0,
}

// It panics if a statement or a test is written twice.
pub fn layout_of(tree: Tree) -> Layout {
  var layout = Layout {}
  layout.add(tree, Position {})
  layout
}

fn Layout.add(edit self, block: Tree, position: Position) {
  for statement in block {
    match statement {
      :branch(condition, then, otherwise) => {
        @add_names([:branch(condition, [], [])], position)
        @add(then + otherwise, Position { ..position, branches: position.branches + 1 })
      }
      :repeat(header, body) => {
        bare: Tree = [:repeat(header, [])]
        inside = Position {
          loops: position.loops + [Loop { number: @loops.size, header: show(bare) }],
        }

        @loops.push(inside)
        @add_names(bare, inside)
        @add(body, inside)
      }
      :jump(:next_iteration) => @continues += 1
      else => @add_names([statement], position)
    }
  }
}

fn Layout.add_names(edit self, block: Tree, position: Position) {
  for name in names_in(block) {
    if @names.has(name) { panic("{name} is written twice") }
    @names[name] = position
  }
}
