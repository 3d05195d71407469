// The small edits that the rewrites are made of.

import ./definitions/flatness { ends_in_exit, is_flat, jump_at_start }
import ./definitions/meaning { last_never_finishes, leads_to, never_finishes, same }
import ./definitions/measures { depth, depth_of, jumps }
import ./definitions/pieces { adds_nothing }
import ./tree { Block, Condition, Jump, Statement, can_finish }

// The statements from some point to the end of a block. What becomes of a statement depends on what
// follows it, so each rewrite walks a block backward and adds to the front of one of these.
internal type Rest<A: Owned, T: Owned> {
  statements: Deque<Statement<A, T>>,

  // What `can_finish` last answered, which still holds after adding to the front. Each statement
  // of a block may ask, and the last one may be a long loop.
  finishes: Bool? = none,
}
  claim if @finishes is some(answer) { answer == not ends_in_exit(@statements.items()) }
  claim if @finishes == false { never_finishes(@statements.items()) }

internal spec fn Rest.items(self) -> [Statement<A, T>] { @statements.items() }

internal fn Rest.new(take block: Block<A, T> = []) -> Rest<A, T> {
  Rest { statements: Deque.of(block) }
}

internal fn Rest.into_list(take self) -> Block<A, T> { (take @statements).into_list() }

internal fn Rest.first(self) -> read Statement<A, T>? { @statements.first() }

internal fn Rest.any(self, matches: fn(Statement<A, T>) -> Bool) -> Bool {
  @statements.any(matches)
}

internal fn Rest.push_front(edit self, take statement: Statement<A, T>) {
  if @statements.is_empty() { @finishes = none }
  @statements.push_front(statement)
}

internal fn Rest.push_back(edit self, take statement: Statement<A, T>) {
  @finishes = none
  @statements.push_back(statement)
}

internal fn Rest.pop_front(edit self) -> Statement<A, T>? {
  @finishes = none
  @statements.pop_front()
}

internal fn Rest.clear(edit self) {
  @finishes = none
  @statements.clear()
}

internal fn Rest.can_finish(edit self) -> Bool {
  claim identical(@items(), (old self).items())
  claim result or never_finishes(@items())
  claim result == not ends_in_exit(@items())

  proof last_never_finishes(@items())
  if @finishes is some(answer) { return answer }

  last = @statements.last() else return true
  answer = last.can_finish()
  @finishes = answer
  answer
}

// Puts a statement in front of the rest, and drops the rest if it can no longer be reached.
internal fn prepend<A: Owned, T: Owned>(edit rest: Rest<A, T>, take statement: Statement<A, T>) {
  claim same(rest.items(), [old statement] + old rest.items())
  claim adds_nothing(rest.items(), [old statement] + old rest.items())
  claim depth(rest.items()) <= max(depth_of(old statement), depth(old rest.items()))

  if not statement.can_finish() { rest.clear() }
  rest.push_front(statement)
}

internal fn prepend_all<A: Owned, T: Owned>(edit rest: Rest<A, T>, take block: Block<A, T>) {
  claim same(rest.items(), old block + old rest.items())
  claim adds_nothing(rest.items(), old block + old rest.items())
  claim depth(rest.items()) <= max(depth(old block), depth(old rest.items()))
  claim if is_flat(old block) {
    identical(
      rest.items(),
      if ends_in_exit(old block) { old block } else { old block + old rest.items() },
    )
  }

  var left = block
  while left.pop() is some(statement) {
    invariant adds_nothing(left + rest.items(), old block + old rest.items())
    invariant if is_flat(old block) {
      identical(
        left + rest.items(),
        if ends_in_exit(old block) and left.size < (old block).size {
          old block
        } else {
          old block + old rest.items()
        },
      )
    }

    prepend(edit rest, statement)
  }
}

// Returns the jump that the rest amounts to, if it does nothing else. `ending` is the same answer
// for whatever follows the block.
internal fn next_jump<A: Owned, T: Owned>(rest: Rest<A, T>, ending: Jump?) -> Jump? {
  claim leads_to(rest.items(), ending, result)
  claim result == jump_at_start(rest.items(), ending)
  claim if result is some(jump) { ending == jump or jumps(rest.items(), jump) > 0 }

  first = rest.first() else return ending
  if first is :jump(jump) { jump } else { none }
}

// Does the same for what follows one statement of a block.
internal fn jump_after<A: Owned, T: Owned>(block: Block<A, T>, at: Size, ending: Jump?) -> Jump? {
  next = block.get(at + 1) else return ending
  if next is :jump(jump) { jump } else { none }
}

// A branch that's being worked on.
internal data Branch<A: Owned, T: Owned> {
  condition: Condition<T>,
  then: Block<A, T>,
  otherwise: Block<A, T>,
}

internal spec fn Branch.depth(self) -> Int { 1 + max(depth(@then), depth(@otherwise)) }

internal spec fn Branch.block(self) -> [Statement<A, T>] {
  [:branch(@condition, @then, @otherwise)]
}

internal fn Branch.into_statement(take self) -> Statement<A, T> {
  Branch { condition, then, otherwise } = take self
  :branch(condition, then, otherwise)
}

internal fn Branch.inverted(take self) -> Branch<A, T> {
  claim same(result.block(), (old self).block())
  claim adds_nothing(result.block(), (old self).block())

  Branch { condition, then, otherwise } = take self
  Branch { condition: condition.opposite(), then: otherwise, otherwise: then }
}

// Turns `if a {} else { x }` into `if not a { x }`.
internal fn Branch.without_empty_then(take self) -> Branch<A, T> {
  claim same(result.block(), (old self).block())
  claim adds_nothing(result.block(), (old self).block())

  if @then.is_empty() and not @otherwise.is_empty() { @inverted() } else { self }
}

// Does the same, and also turns `if not a { x } else { y }` into `if a { y } else { x }`.
internal fn Branch.positive(take self) -> Branch<A, T> {
  claim same(result.block(), (old self).block())
  claim adds_nothing(result.block(), (old self).block())

  is_backward = @then.is_empty() or @condition is :negated(_)
  if is_backward and not @otherwise.is_empty() { @inverted() } else { self }
}

// Turns `if a { if b { x } }` into `if a and b { x }`.
internal fn Branch.merged(take self) -> Branch<A, T> {
  claim same(result.block(), (old self).block())
  claim adds_nothing(result.block(), (old self).block())
  claim result.depth() <= (old self).depth()

  if not (@otherwise.is_empty() and @then is [:branch(_, _, [])]) { return self }

  Branch { condition, then, otherwise } = take self
  var only = then
  some(:branch(inner, body, _)) = only.pop() else panic("the arm was just seen to be a branch")
  Branch { condition: :both(condition, inner), then: body, otherwise }
}

// If either arm exits, this makes it the only arm. It also returns the other one, which then
// belongs after the branch.
internal fn Branch.without_else_after_exit(take self) -> (Branch<A, T>, Block<A, T>) {
  claim same(result.0.block() + result.1, (old self).block())
  claim adds_nothing(result.0.block() + result.1, (old self).block())

  if can_finish(@then) and can_finish(@otherwise) { return (self, []) }

  exit_first = if can_finish(@then) { @inverted() } else { self }
  Branch { condition, then, otherwise } = take exit_first
  (Branch { condition, then, otherwise: [] }, otherwise)
}
