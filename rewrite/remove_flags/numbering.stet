// Puts numbers in place of the user's statements, and the statements back in place of the numbers.
//
// A statement can't be copied, but its number can. So a statement is moved by writing its number in
// the new place, and then dropping the old one, which can no longer run.

part numbering_laws

import ../definitions/meaning {
  Event, Machine, begins_with, decide, enter, goes_as_far, iterate, keeps_up_with, run, start, step,
  trace,
}
import ../definitions/measures { depth, jumps }
import ../definitions/pieces {
  Piece, adds_no_stray_jump, copies, copies_in, copies_in_condition, only_copies_exits,
}
import ../tree { Block, Condition, Header, Statement }

internal type Numbered<T: Owned> = Block<Int, T>

// Each statement that was taken out, at its number. It's none once it has been put back.
internal type Shelf<A: Owned, T: Owned> = List<Statement<A, T>?>

internal fn numbered<A: Owned, T: Owned>(
  take block: Block<A, T>,
  edit shelf: Shelf<A, T>,
) -> Numbered<T> {
  claim terminates
  claim is_part_of(old shelf, shelf), always_spells(result, old block, shelf)
  claim has_moved(old block, old shelf, shelf)

  var done: Numbered<T> = []
  done.reserve(block.size)
  for statement in take block {
    // allow(deep-input): it goes only as deep as the caller's tree, and any limit would be made up.
    done.push(numbered_statement(statement, edit shelf))
  }

  done
}

fn numbered_statement<A: Owned, T: Owned>(
  take statement: Statement<A, T>,
  edit shelf: Shelf<A, T>,
) -> Statement<Int, T> {
  claim is_part_of(old shelf, shelf), always_spells<A, T>([result], [old statement], shelf)
  claim has_moved<A, T>([old statement], old shelf, shelf)

  match take statement {
    :branch(condition, then, otherwise) => {
      first = numbered(then, edit shelf)
      :branch(condition, first, numbered(otherwise, edit shelf))
    }
    :repeat(header, body) => :repeat(header, numbered(body, edit shelf))
    :jump(jump) => :jump(jump)
    :set_flag(flag, value) => :set_flag(flag, value)
    :action(action) => :action(shelve(edit shelf, :action(action)))
    :throw(action) => :throw(shelve(edit shelf, :throw(action)))
    :return_value(value) => :return_value(shelve(edit shelf, :set_result(value)))
    :set_result(value) => :set_result(shelve(edit shelf, :set_result(value)))
  }
}

fn shelve<A: Owned, T: Owned>(edit shelf: Shelf<A, T>, take statement: Statement<A, T>) -> Int {
  shelf.push(statement)
  shelf.size - 1
}

// No number may be in the block twice.
internal fn restored<A: Owned, T: Owned>(
  take block: Numbered<T>,
  edit shelf: Shelf<A, T>,
) -> Block<A, T> {
  claim terminates
  claim is_part_of(shelf, old shelf), always_spells(old block, result, old shelf)
  claim has_moved(result, shelf, old shelf)

  var done: Block<A, T> = []
  done.reserve(block.size)
  for statement in take block {
    // allow(deep-input): it goes only as deep as the caller's tree, and any limit would be made up.
    done.push(restored_statement(statement, edit shelf))
  }

  done
}

fn restored_statement<A: Owned, T: Owned>(
  take statement: Statement<Int, T>,
  edit shelf: Shelf<A, T>,
) -> Statement<A, T> {
  claim is_part_of(shelf, old shelf), always_spells<A, T>([old statement], [result], old shelf)
  claim has_moved<A, T>([result], shelf, old shelf)

  match take statement {
    :branch(condition, then, otherwise) => {
      first = restored(then, edit shelf)
      :branch(condition, first, restored(otherwise, edit shelf))
    }
    :repeat(header, body) => :repeat(header, restored(body, edit shelf))
    :jump(jump) => :jump(jump)
    :set_flag(flag, value) => :set_flag(flag, value)
    :action(number) => {
      some(:action(action)) = shelf[number].take() else panic("an action is written twice")
      :action(action)
    }
    :throw(number) => {
      some(:throw(action)) = shelf[number].take() else panic("a throw is written twice")
      :throw(action)
    }
    :return_value(number) => :return_value(take_value(edit shelf, number))
    :set_result(number) => :set_result(take_value(edit shelf, number))
  }
}

// A returned value is shelved as a setting of the result, since one may become the other.
fn take_value<A: Owned, T: Owned>(edit shelf: Shelf<A, T>, number: Int) -> A {
  some(:set_result(value)) = shelf[number].take() else panic("a value is written twice")
  value
}
