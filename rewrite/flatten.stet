// Rewrites a body toward guard clauses.

import ./edits { Branch, Rest, prepend }
import ./tree { Block }

pub fn flatten<A: Owned, T: Owned>(take block: Block<A, T>) -> Block<A, T> {
  var left = block, rest = Rest<A, T>()
  while left.pop() is some(statement) {
    match take statement {
      :branch(condition, then, otherwise) => {
        branch = Branch { condition, then: flatten(then), otherwise: flatten(otherwise) }
        guard = branch.without_empty_then().merged().without_else_after_exit(edit rest)
        rest.push_front(guard.into_statement())
      }
      :repeat(header, body) => prepend(edit rest, :repeat(header, flatten(body)))
      simple => prepend(edit rest, simple)
    }
  }

  rest.into_list()
}
