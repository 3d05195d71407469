// Drops the settings of a flag that's never read.

import ./tree { Block, Condition, Flag, Statement }

internal fn drop_settings<A: Owned, T: Owned>(edit block: Block<A, T>, flag: Flag) {
  for edit statement in block {
    match edit statement {
      :branch(_, then, otherwise) => {
        // allow(deep-input): it goes only as deep as the caller's tree, so any limit is made up.
        drop_settings(edit then, flag)
        drop_settings(edit otherwise, flag)
      }
      :repeat(_, body) => drop_settings(edit body, flag)
      :action(_) | :jump(_) | :return_value(_) | :set_result(_) | :set_flag(_, _) | :throw(_) => {}
    }
  }

  block.retain(statement => not (statement is :set_flag(set, _) and set == flag))
}

internal fn has_read<A: Owned, T: Owned>(block: [Statement<A, T>], flag: Flag) -> Bool {
  block.any(statement => has_read_in(statement, flag))
}

internal fn has_read_in<A: Owned, T: Owned>(statement: Statement<A, T>, flag: Flag) -> Bool {
  match statement {
    :branch(condition, then, otherwise) =>
      reads(condition, flag) or has_read(then, flag) or has_read(otherwise, flag)
    :repeat(header, body) =>
      (header is :as_long_as(condition) and reads(condition, flag)) or has_read(body, flag)
    :action(_) | :jump(_) | :return_value(_) | :set_result(_) | :set_flag(_, _) | :throw(_) => false
  }
}

internal fn reads<T: Owned>(condition: Condition<T>, flag: Flag) -> Bool {
  match condition {
    :test(_) => false
    :flag(other) => other == flag
    :negated(inner) => reads(inner, flag)
    :both(first, second) | :either(first, second) => reads(first, flag) or reads(second, flag)
  }
}
