// Makes a stand-in for a body, on which one flag's removal can be tried. The user's tests can't be
// copied for that.
//
// A flag may be tried again each time that another one goes, so its outline has to be short. It
// keeps the statements that read or set the flag, and those around them. Each stretch of others
// becomes a few statements that have the same ways out.

import ./numbering { Numbered }
import ./shortcuts { Lone }
import ./tree { Condition, Flag, Header, Statement, collect_flags_read }

// Its tests and actions are all 0. A statement that could move keeps its number.
internal type Outline = Numbered<Int>

// Returns an outline for each flag, other than those that are only in statements that can never
// run.
internal fn outlines_of<T: Owned>(body: Numbered<T>) -> Map<Flag, Outline> {
  var sketch = sketch_of(body), outlines = Map<Flag, Outline>()
  for flag in sketch.drafts.keys() { outlines[flag] = sketch.take_outline(flag) }
  outlines
}

// How control can get through some statements, whatever their conditions answer.
data Passage {
  deeds: Int = 1,      // How many of them do more than jump.
  lone: Lone? = none,  // What the last of those does, if that's just one statement that could move.
  finishes: Bool = true,
  breaks: Int = 0,
  continues: Int = 0,
}

// The outlines of one block, which are all made in one pass over it.
data Sketch { drafts: Map<Flag, Draft> = Map(), seen: Seen = Seen {} }

// An outline of the block's first `size` statements.
data Draft { outline: Outline = [], size: Int = 0 }

// What's known of the block's first `size` statements.
data Seen {
  size: Int = 0,
  finishes: Bool = true,

  deeds: LastTwo = LastTwo {},
  breaks: LastTwo = LastTwo {},
  continues: LastTwo = LastTwo {},
  lone: Lone? = none,  // That of the last deed.
}

// The positions of the last two of some kind, or else -1. Two are as good as any more, since a
// statement can't move to two places.
data LastTwo { last: Int = -1, before_last: Int = -1 }

fn LastTwo.add(edit self, at: Int, count: Int) {
  if count == 0 { return }
  @before_last = if count == 1 { @last } else { at }
  @last = at
}

fn LastTwo.count_from(self, start: Int) -> Int {
  if @before_last >= start { 2 } else if @last >= start { 1 } else { 0 }
}

fn sketch_of<T: Owned>(block: Numbered<T>) -> Sketch {
  var sketch = Sketch {}
  for statement in block {
    // allow(deep-input): it goes only as deep as the caller's tree, and any limit would be made up.
    passage = add_statement(edit sketch, statement)
    sketch.seen.add(passage)
    if not passage.finishes { break }
  }

  sketch
}

// Adds the statement to the outline of each flag that it reads or sets.
fn add_statement<T: Owned>(edit sketch: Sketch, statement: Statement<Int, T>) -> Passage {
  match statement {
    :branch(condition, then, otherwise) => {
      var first = sketch_of(then), second = sketch_of(otherwise), flags = Set<Flag>()
      collect_flags_read<Int, T>(condition, edit flags)
      for flag, _ in first.drafts { flags.add(flag) }
      for flag, _ in second.drafts { flags.add(flag) }
      for flag in flags {
        test = outline_of_condition(condition, flag)
        sketch.add(flag, :branch(test, first.take_outline(flag), second.take_outline(flag)))
      }

      (one, other) = (first.seen.passage_from(0), second.seen.passage_from(0))
      Passage {
        finishes: one.finishes or other.finishes,
        breaks: one.breaks + other.breaks,
        continues: one.continues + other.continues,
      }
    }
    :repeat(header, body) => {
      var inside = sketch_of(body), flags = Set<Flag>()
      if header is :as_long_as(condition) { collect_flags_read<Int, T>(condition, edit flags) }
      for flag, _ in inside.drafts { flags.add(flag) }
      for flag in flags {
        sketch.add(flag, :repeat(outline_of_header(header, flag), inside.take_outline(flag)))
      }

      if header is not :forever { return Passage {} }

      round = inside.seen.passage_from(0)
      finishes = round.breaks > 0
      if round.finishes or round.continues > 0 { return Passage { finishes } }
      Passage { deeds: round.deeds, lone: round.lone, finishes }
    }
    :set_flag(flag, value) => {
      sketch.add(flag, :set_flag(flag, value))
      Passage {}
    }
    :jump(jump) => Passage {
      deeds: 0,
      finishes: false,
      breaks: if jump is :exit_loop { 1 } else { 0 },
      continues: if jump is :next_iteration { 1 } else { 0 },
    }
    :action(_) => Passage {}
    :set_result(number) => Passage { lone: :value(number) }
    :return_value(number) => Passage { lone: :value(number), finishes: false }
    :throw(number) => Passage { lone: :throw(number), finishes: false }
  }
}

// `statement` stands for the one that's being read.
fn Sketch.add(edit self, flag: Flag, take statement: Statement<Int, Int>) {
  edit draft = @drafts.get_or_insert(flag, Draft {})
  add_stretch(edit draft.outline, @seen.passage_from(draft.size))
  draft.outline.push(statement)
  draft.size = @seen.size + 1
}

fn Sketch.take_outline(edit self, flag: Flag) -> Outline {
  var draft = @drafts.swap_remove(flag) else Draft {}
  if draft.size < @seen.size {
    add_stretch(edit draft.outline, @seen.passage_from(draft.size))
  }

  draft.outline
}

fn Seen.add(edit self, passage: Passage) {
  @deeds.add(@size, passage.deeds)
  @breaks.add(@size, passage.breaks)
  @continues.add(@size, passage.continues)
  if passage.deeds > 0 { @lone = passage.lone }
  @finishes = passage.finishes
  @size += 1
}

// Returns the passage through the statements from `start` on.
fn Seen.passage_from(self, start: Int) -> Passage {
  deeds = @deeds.count_from(start)
  Passage {
    deeds,
    lone: if deeds == 1 { @lone } else { none },
    finishes: @finishes,
    breaks: @breaks.count_from(start),
    continues: @continues.count_from(start),
  }
}

fn add_stretch(edit outline: Outline, passage: Passage) {
  if passage.lone is some(:throw(number)) { return outline.push(:throw(number)) }
  if passage.lone is some(:value(number)) { outline.push(:set_result(number)) }

  // All else that they do is to jump.
  if passage.deeds == 0 or passage.lone is not none {
    if passage.breaks > 0 {
      outline.push(:jump(:exit_loop))
    } else if passage.continues > 0 {
      outline.push(:jump(:next_iteration))
    } else if not passage.finishes {
      outline.push(:jump(:exit_function))
    }

    return
  }

  for _ in 0..passage.breaks { outline.push(:branch(:test(0), [:jump(:exit_loop)], [])) }
  for _ in 0..passage.continues {
    outline.push(:branch(:test(0), [:jump(:next_iteration)], []))
  }

  outline.push(:action(0))
  if not passage.finishes { outline.push(:jump(:exit_function)) }
}

fn outline_of_header<T: Owned>(header: Header<T>, flag: Flag) -> Header<Int> {
  match header {
    :forever => :forever
    :as_long_as(condition) => :as_long_as(outline_of_condition(condition, flag))
    :over(_) => :over(0)
  }
}

// Each part that doesn't read the flag becomes a single test.
fn outline_of_condition<T: Owned>(condition: Condition<T>, flag: Flag) -> Condition<Int> {
  match condition {
    :flag(read) if read == flag => :flag(flag)
    :test(_) | :flag(_) => :test(0)
    :negated(inner) => {
      part = outline_of_condition(inner, flag)
      if part is :test(_) { part } else { :negated(part) }
    }
    :both(first, second) | :either(first, second) => {
      (early, late) = (outline_of_condition(first, flag), outline_of_condition(second, flag))
      if early is :test(_) and late is :test(_) { return early }
      if condition is :both(_, _) { :both(early, late) } else { :either(early, late) }
    }
  }
}
