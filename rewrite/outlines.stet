// Makes a stand-in for a body, on which one flag's removal can be tried. The user's statements
// can't be copied for that.
//
// A flag may be tried again each time that another one goes, so its outline has to be short. It
// keeps the statements that read or set the flag, and those around them. Each stretch of others
// becomes a few statements that have the same ways out.

import ./numbering { Numbered }
import ./tree { Condition, Flag, Header, Statement, collect_flags_read }

// Its statements and tests are all 0.
internal type Outline = Numbered<Int>

// Returns an outline for each flag, other than those that are only in statements that can never
// run.
internal fn outlines_of<T: Owned>(body: Numbered<T>) -> Map<Flag, Outline> {
  var sketch = sketch_of(body), outlines = Map<Flag, Outline>()
  for flag in sketch.drafts.keys() { outlines[flag] = sketch.take_outline(flag) }
  outlines
}

// How control can get through some statements, whatever their conditions answer. `is_silent` says
// that they do nothing but jump.
data Passage {
  is_silent: Bool = false,
  finishes: Bool = true,
  breaks: Bool = false,
  continues: Bool = false,
}

// The outlines of one block, which are all made in one pass over it.
data Sketch { drafts: Map<Flag, Draft> = Map(), seen: Seen = Seen {} }

// An outline of the block's first `size` statements.
data Draft { outline: Outline = [], size: Int = 0 }

// What's known of the block's first `size` statements.
data Seen {
  size: Int = 0,
  finishes: Bool = true,

  // The position of the last statement of each kind, or else -1.
  last_not_silent: Int = -1,
  last_break: Int = -1,
  last_continue: Int = -1,
}

fn sketch_of<T: Owned>(block: Numbered<T>) -> Sketch {
  var sketch = Sketch {}
  for statement in block {
    // allow(deep-input): it goes only as deep as the caller's tree, and any limit would be made up.
    passage = add_statement(edit sketch, statement)
    sketch.seen.add(passage)
    if not passage.finishes { break }
  }

  sketch
}

// Adds the statement to the outline of each flag that it reads or sets.
fn add_statement<T: Owned>(edit sketch: Sketch, statement: Statement<Int, T>) -> Passage {
  match statement {
    :branch(condition, then, otherwise) => {
      var first = sketch_of(then), second = sketch_of(otherwise), flags = Set<Flag>()
      collect_flags_read<Int, T>(condition, edit flags)
      for flag, _ in first.drafts { flags.add(flag) }
      for flag, _ in second.drafts { flags.add(flag) }
      for flag in flags {
        test = outline_of_condition(condition, flag)
        sketch.add(flag, :branch(test, first.take_outline(flag), second.take_outline(flag)))
      }

      (one, other) = (first.seen.passage_from(0), second.seen.passage_from(0))
      Passage {
        finishes: one.finishes or other.finishes,
        breaks: one.breaks or other.breaks,
        continues: one.continues or other.continues,
      }
    }
    :repeat(header, body) => {
      var inside = sketch_of(body), flags = Set<Flag>()
      if header is :as_long_as(condition) { collect_flags_read<Int, T>(condition, edit flags) }
      for flag, _ in inside.drafts { flags.add(flag) }
      for flag in flags {
        sketch.add(flag, :repeat(outline_of_header(header, flag), inside.take_outline(flag)))
      }

      if header is not :forever { return Passage {} }

      round = inside.seen.passage_from(0)
      goes_round = round.finishes or round.continues
      Passage { is_silent: round.is_silent and not goes_round, finishes: round.breaks }
    }
    :set_flag(flag, value) => {
      sketch.add(flag, :set_flag(flag, value))
      Passage {}
    }
    :jump(jump) => Passage {
      is_silent: true,
      finishes: false,
      breaks: jump is :exit_loop,
      continues: jump is :next_iteration,
    }
    :action(_) | :set_result(_) => Passage {}
    :return_value(_) | :throw(_) => Passage { finishes: false }
  }
}

// `statement` stands for the one that's being read.
fn Sketch.add(edit self, flag: Flag, take statement: Statement<Int, Int>) {
  edit draft = @drafts.get_or_insert(flag, Draft {})
  add_stretch(edit draft.outline, @seen.passage_from(draft.size))
  draft.outline.push(statement)
  draft.size = @seen.size + 1
}

fn Sketch.take_outline(edit self, flag: Flag) -> Outline {
  var draft = @drafts.swap_remove(flag) else Draft {}
  if draft.size < @seen.size {
    add_stretch(edit draft.outline, @seen.passage_from(draft.size))
  }

  draft.outline
}

fn Seen.add(edit self, passage: Passage) {
  if not passage.is_silent { @last_not_silent = @size }
  if passage.breaks { @last_break = @size }
  if passage.continues { @last_continue = @size }
  @finishes = passage.finishes
  @size += 1
}

// Returns the passage through the statements from `start` on.
fn Seen.passage_from(self, start: Int) -> Passage {
  Passage {
    is_silent: @last_not_silent < start,
    finishes: @finishes,
    breaks: @last_break >= start,
    continues: @last_continue >= start,
  }
}

fn add_stretch(edit outline: Outline, passage: Passage) {
  if passage.is_silent {
    if passage.breaks {
      outline.push(:jump(:exit_loop))
    } else if passage.continues {
      outline.push(:jump(:next_iteration))
    } else if not passage.finishes {
      outline.push(:jump(:exit_function))
    }

    return
  }

  if passage.breaks { outline.push(:branch(:test(0), [:jump(:exit_loop)], [])) }
  if passage.continues {
    outline.push(:branch(:test(0), [:jump(:next_iteration)], []))
  }

  outline.push(if passage.finishes { :action(0) } else { :throw(0) })
}

fn outline_of_header<T: Owned>(header: Header<T>, flag: Flag) -> Header<Int> {
  match header {
    :forever => :forever
    :as_long_as(condition) => :as_long_as(outline_of_condition(condition, flag))
    :over(_) => :over(0)
  }
}

// Each part that doesn't read the flag becomes a single test.
fn outline_of_condition<T: Owned>(condition: Condition<T>, flag: Flag) -> Condition<Int> {
  match condition {
    :flag(read) if read == flag => :flag(flag)
    :test(_) | :flag(_) => :test(0)
    :negated(inner) => {
      part = outline_of_condition(inner, flag)
      if part is :test(_) { part } else { :negated(part) }
    }
    :both(first, second) | :either(first, second) => {
      (early, late) = (outline_of_condition(first, flag), outline_of_condition(second, flag))
      if early is :test(_) and late is :test(_) { return early }
      if condition is :both(_, _) { :both(early, late) } else { :either(early, late) }
    }
  }
}
