// Makes a stand-in for a body, on which one flag's removal can be tried. The user's tests can't be
// copied for that.
//
// A flag may be tried again each time that another one goes, so its outline has to be short. It
// keeps the statements that read or set the flag, and those around them. Each stretch of others
// becomes a few statements that have the same ways out.

import ../tree { Condition, Flag, Header, Statement }
import ./clauses { Clause, Head, joined }
import ./nodes { Node }
import ./numbering { Numbered }
import ./passages { Passage, empty_passage }

// Its tests and actions are all 0. A statement that could move keeps its number.
internal type Outline = Numbered<Int>

internal fn outline_of<T: Owned>(node: Node<T>, flag: Flag) -> Outline {
  var draft = Draft {}
  draft.add(node, flag)
  draft.end_stretch()
  draft.outline
}

// The outline of a block so far, and the passage through the statements since its last one.
data Draft { outline: Outline = [], stretch: Passage = empty_passage }

fn Draft.add<T: Owned>(edit self, node: Node<T>, flag: Flag) {
  if not node.flags.has(flag) { return @step_over(node.passage) }

  match node.shape {
    :sequence(first, second) => {
      @add(first, flag)
      if first.passage.finishes { @add(second, flag) }
    }
    :branch(condition, then, otherwise) => {
      test = outline_of_condition(condition, flag)
      @push(:branch(test, outline_of(then, flag), outline_of(otherwise, flag)))
    }
    :repeat(header, body) => @push(:repeat(outline_of_header(header, flag), outline_of(body, flag)))
    :set_flag(set, value) if set == flag => @push(:set_flag(flag, value))
    else => @step_over(node.passage)
  }
}

fn Draft.step_over(edit self, passage: Passage) { @stretch = @stretch.followed_by(passage) }

fn Draft.push(edit self, take statement: Statement<Int, Int>) {
  @end_stretch()
  @outline.push(statement)
}

fn Draft.end_stretch(edit self) {
  passage = replace(edit @stretch, empty_passage)
  if passage.deeds is :lone(:throw(number)) { return @outline.push(:throw(number)) }
  if passage.deeds is :lone(:value(number)) { @outline.push(:set_result(number)) }

  // All else that they do is to jump.
  if passage.deeds is not :others {
    if passage.breaks > 0 {
      @outline.push(:jump(:exit_loop))
    } else if passage.continues > 0 {
      @outline.push(:jump(:next_iteration))
    } else if not passage.finishes {
      @outline.push(:jump(:exit_function))
    }

    return
  }

  for _ in 0..passage.breaks { @outline.push(:branch(:test(0), [:jump(:exit_loop)], [])) }
  for _ in 0..passage.continues {
    @outline.push(:branch(:test(0), [:jump(:next_iteration)], []))
  }

  @outline.push(:action(0))
  if not passage.finishes { @outline.push(:jump(:exit_function)) }
}

fn outline_of_header<T: Owned>(header: Head<T>, flag: Flag) -> Header<Int> {
  match header {
    :forever => :forever
    :as_long_as(condition) => :as_long_as(outline_of_condition(condition, flag))
    :over(_) => :over(0)
  }
}

// Each part that doesn't read the flag becomes a single test, and so does a row of such parts.
fn outline_of_condition<T: Owned>(condition: Clause<T>, flag: Flag) -> Condition<Int> {
  match condition {
    :flag(read) if read == flag => :flag(flag)
    :test(_) | :flag(_) => :test(0)
    :negated(inner) => {
      part = outline_of_condition(inner, flag)
      if part is :test(_) { part } else { :negated(part) }
    }
    :pair(pair) => {
      early = outline_of_condition(pair.first, flag)
      late: Condition<Int> = if pair.done.has(flag) {
        :test(0)
      } else {
        outline_of_condition(pair.second, flag)
      }

      goes_on_with_test = match late {
        :test(_) => true
        :both(:test(_), _) => not pair.stops_on
        :either(:test(_), _) => pair.stops_on
        else => false
      }

      if early is :test(_) and goes_on_with_test {
        late
      } else {
        joined(early, pair.stops_on, late)
      }
    }
  }
}
