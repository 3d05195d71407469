// Makes a stand-in for a body, on which a flag's removal can be tried. The user's statements can't
// be copied for that.

import ./tree { Block, Condition, Header, Statement }

// Its statements and tests are all 0.
internal type Outline = Block<Int, Int>

internal fn outline_of<A: Owned, T: Owned>(block: Block<A, T>) -> Outline {
  block.map(statement => match statement {
    :branch(condition, then, otherwise) =>
      :branch(outline_of_condition(condition), outline_of(then), outline_of(otherwise))
    :repeat(header, body) => :repeat(outline_of_header(header), outline_of(body))
    :jump(jump) => :jump(jump)
    :set_flag(flag, value) => :set_flag(flag, value)
    :action(_) | :set_result(_) => :action(0)
    :return_value(_) | :throw(_) => :throw(0)
  })
}

fn outline_of_header<T: Owned>(header: Header<T>) -> Header<Int> {
  match header {
    :forever => :forever
    :as_long_as(condition) => :as_long_as(outline_of_condition(condition))
    :over(_) => :over(0)
  }
}

fn outline_of_condition<T: Owned>(condition: Condition<T>) -> Condition<Int> {
  match condition {
    :test(_) => :test(0)
    :flag(flag) => :flag(flag)
    :negated(inner) => :negated(outline_of_condition(inner))
    :both(first, second) => :both(outline_of_condition(first), outline_of_condition(second))
    :either(first, second) => :either(outline_of_condition(first), outline_of_condition(second))
  }
}
