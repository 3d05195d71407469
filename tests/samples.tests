// Trees to try the rewrites on. In each, no two statements or tests have the same name.

import exits { Condition, Header, Statement }
import random
import ./notation { Tree, show }

type Maker { rng: random.Rng, may_throw: Bool, names_used: Int = 0 }

fn Maker.name(edit self, prefix: Str) -> Text {
  @names_used += 1
  "{prefix}{@names_used}"
}

// Returns a tree of up to a few dozen statements, which may use every kind of node. Only if
// `may_throw` are some of its exits throws.
pub fn random_tree(seed: u64, may_throw: Bool = false) -> Tree {
  var maker = Maker { rng: random.new(seed), may_throw }
  block = maker.block(2 + maker.rng.below(3), false)
  if show(block).contains("flag0") {
    [Statement<Text, Text>.set_flag(0, false)] + block
  } else {
    block
  }
}

fn Maker.block(edit self, depth: Int, is_in_loop: Bool) -> Tree {
  var block: Tree = []
  for _ in 0..@rng.below(4) { block.push(@statement(depth, is_in_loop)) }
  if @rng.chance(0.3) { block.push(@exit(is_in_loop)) }
  block
}

fn Maker.statement(edit self, depth: Int, is_in_loop: Bool) -> Statement<Text, Text> {
  match if depth == 0 { @rng.below(8) } else { @rng.below(24) } {
    0 => @exit(is_in_loop)
    1 => if @rng.chance(0.5) { :set_result(@name("v")) } else { :set_flag(0, @rng.chance(0.5)) }
    2..=7 => :action(@name("s"))
    8..=14 => :branch(@condition(), @block(depth - 1, is_in_loop), [])
    15..=19 => :branch(@condition(), @block(depth - 1, is_in_loop), @block(depth - 1, is_in_loop))
    20 => :repeat(:forever, @block(depth - 1, true))
    21 => :repeat(:over(@name("t")), @block(depth - 1, true))
    else => :repeat(:as_long_as(@condition()), @block(depth - 1, true))
  }
}

// Returns a tree with this many actions, branches and loops, and exits scattered through it. It has
// no flags. Few of its statements are actions, so the rewrites' special cases meet more often.
pub fn dense_tree(seed: u64, size: Int, loop_chance: F64 = 0.25, may_throw: Bool = false) -> Tree {
  var maker = Maker { rng: random.new(seed), may_throw }
  maker.dense_block(size, loop_chance, false)
}

// Returns this many trees of each kind, both without throws and with them.
pub fn sample_trees(count: Int) -> List<Tree> {
  [false, true].flat_map(may_throw => {
    List.filled_by(count, seed => random_tree(u64(seed), may_throw))
      + List.filled_by(count, seed => dense_tree(u64(seed), 3 + seed % 16, may_throw: may_throw))
      + List.filled_by(count, seed => layered_tree(u64(seed), may_throw))
  })
}

fn Maker.dense_block(edit self, size: Int, loop_chance: F64, is_in_loop: Bool) -> Tree {
  var block: Tree = [], left = size
  while left > 0 {
    inside = @rng.below(left)
    left -= inside + 1
    if inside == 0 and @rng.chance(0.4) {
      block.push(if @rng.chance(0.9) { :action(@name("s")) } else { :set_result(@name("v")) })
    } else if @rng.chance(loop_chance) {
      block.push(:repeat(@header(), @dense_block(inside, loop_chance, true)))
    } else {
      in_then = if @rng.chance(0.5) { inside } else { @rng.between(0, inside) }
      condition = @dense_condition()
      then = @dense_block(in_then, loop_chance, is_in_loop)
      block.push(:branch(condition, then, @dense_block(inside - in_then, loop_chance, is_in_loop)))
    }
  }

  if @rng.chance(0.3) { block.push(@exit(is_in_loop)) }
  block
}

// Returns a tree whose levels are mostly loops and branches in turn, with an exit in most of its
// innermost blocks. The other kinds seldom have loops that return in both arms of a branch.
pub fn layered_tree(seed: u64, may_throw: Bool) -> Tree {
  var maker = Maker { rng: random.new(seed), may_throw }
  maker.layered_block(3 + maker.rng.below(2), false)
}

fn Maker.layered_block(edit self, depth: Int, is_in_loop: Bool) -> Tree {
  if depth == 0 {
    return [if @rng.chance(0.8) { @exit(is_in_loop) } else { :action(@name("s")) }]
  }

  var block: Tree = []
  for _ in 0..if @rng.chance(0.2) { 2 } else { 1 } {
    if @rng.chance(if depth % 2 == 1 { 0.8 } else { 0.2 }) {
      block.push(:repeat(@header(), @layered_block(depth - 1, true)))
    } else {
      condition = @dense_condition()
      then = @layered_block(depth - 1, is_in_loop)
      otherwise: Tree = if @rng.chance(0.6) { @layered_block(depth - 1, is_in_loop) } else { [] }
      block.push(:branch(condition, then, otherwise))
    }
  }

  if @rng.chance(0.2) { block.push(:action(@name("s"))) }
  if @rng.chance(0.3) { block.push(@exit(is_in_loop)) }
  block
}

// Returns an endless loop and then an action. Inside the loop are guards that break or return, and
// this many branches and loops of the same kind. Whether it needs a flag turns on where its breaks
// are.
pub fn search_tree(seed: u64, size: Int) -> Tree {
  var maker = Maker { rng: random.new(seed), may_throw: true }
  [:repeat(:forever, maker.search_block(size)), :action(maker.name("s"))]
}

fn Maker.search_block(edit self, size: Int) -> Tree {
  var block = @filler(), left = size
  while left > 0 {
    inside = @rng.below(left)
    left -= inside + 1
    if @rng.chance(0.4) {
      block.push(:repeat(@header(), @search_block(inside)))
    } else {
      in_then = @rng.between(0, inside)
      condition: Condition<Text> = :test(@name("t"))
      then = @search_block(in_then)
      block.push(:branch(condition, then, @search_block(inside - in_then)))
    }

    block.append(@filler())
  }

  if @rng.chance(0.4) { block.push(@exit(true)) }
  block
}

fn Maker.filler(edit self) -> Tree {
  match @rng.below(8) {
    0 | 1 => [:branch(:test(@name("t")), [:jump(:exit_loop)], [])]
    2 | 3 => [:branch(:test(@name("t")), [:jump(:exit_function)], [])]
    4 => [:action(@name("s"))]
    else => []
  }
}

// Returns a tree with this many statements, most of which set or read one of `flag_count` flags.
// Now and then a flag isn't set at the start.
pub fn flagged_tree(seed: u64, size: Int, flag_count: Int) -> Tree {
  var maker = Maker { rng: random.new(seed), may_throw: true }, block: Tree = []
  for flag in 0..flag_count {
    if maker.rng.chance(0.9) { block.push(:set_flag(flag, maker.rng.chance(0.5))) }
  }

  block + maker.flagged_block(size, flag_count, false)
}

fn Maker.flagged_block(edit self, size: Int, flag_count: Int, is_in_loop: Bool) -> Tree {
  var block: Tree = [], left = size
  while left > 0 {
    inside = @rng.below(left)
    left -= inside + 1
    if inside == 0 and @rng.chance(0.8) {
      block.push(if @rng.chance(0.9) { :action(@name("s")) } else { :set_result(@name("v")) })
    } else if @rng.chance(0.35) {
      header: Header<Text> = if @rng.chance(0.5) {
        @header()
      } else {
        :as_long_as(@flagged_condition(flag_count))
      }

      block.push(:repeat(header, @flagged_block(inside, flag_count, true)))
    } else {
      in_then = if @rng.chance(0.5) { inside } else { @rng.between(0, inside) }
      condition = @flagged_condition(flag_count)
      then = @flagged_block(in_then, flag_count, is_in_loop)
      block.push(:branch(condition, then, @flagged_block(inside - in_then, flag_count, is_in_loop)))
    }
  }

  if @rng.chance(0.4) {
    block.push(:set_flag(@rng.below(flag_count), @rng.chance(0.5)))
  }

  if @rng.chance(if is_in_loop { 0.3 } else { 0.05 }) { block.push(@exit(is_in_loop)) }
  block
}

fn Maker.flagged_condition(edit self, flag_count: Int) -> Condition<Text> {
  match @rng.below(12) {
    0 | 1 => :negated(@flagged_condition(flag_count))
    2 => :both(@flagged_condition(flag_count), @flagged_condition(flag_count))
    3 => :either(@flagged_condition(flag_count), @flagged_condition(flag_count))
    4..=7 => :flag(@rng.below(flag_count))
    else => :test(@name("t"))
  }
}

// Returns a tree whose flags often put off a throw or a returned value. It has this many branches
// and loops that set them, with guards that read them in between.
pub fn putting_off_tree(seed: u64, size: Int, flag_count: Int) -> Tree {
  var maker = Maker { rng: random.new(seed), may_throw: true }
  start: Tree = List.filled_by(flag_count, flag => :set_flag(flag, maker.rng.chance(0.5)))
  start + maker.putting_off_block(size, flag_count, false) + maker.last_words(false)
}

fn Maker.putting_off_block(edit self, size: Int, flag_count: Int, is_in_loop: Bool) -> Tree {
  var block: Tree = [], left = size
  if size == 0 {
    if @rng.chance(0.2) { block.push(:action(@name("s"))) }
    if @rng.chance(0.6) {
      block.push(:set_flag(@rng.below(flag_count), @rng.chance(0.5)))
    }
  }

  while left > 0 {
    inside = @rng.below(left)
    left -= inside + 1
    if inside > 0 and @rng.chance(0.5) {
      header: Header<Text> = if @rng.chance(0.7) {
        @header()
      } else {
        :as_long_as(@flagged_condition(flag_count))
      }

      block.push(:repeat(header, @putting_off_block(inside, flag_count, true)))
    } else {
      in_then = @rng.between(0, inside)
      condition: Condition<Text> = :test(@name("t"))
      then = @putting_off_block(in_then, flag_count, is_in_loop)
      otherwise = @putting_off_block(inside - in_then, flag_count, is_in_loop)
      block.push(:branch(condition, then, otherwise))
    }

    if @rng.chance(if is_in_loop { 0.4 } else { 0.7 }) {
      read: Condition<Text> = :flag(@rng.below(flag_count))
      condition: Condition<Text> = if @rng.chance(0.5) { read } else { :negated(read) }
      then = @last_words(is_in_loop)
      block.push(:branch(condition, then, if @rng.chance(0.2) { @last_words(false) } else { [] }))
    }
  }

  if is_in_loop and @rng.chance(0.3) { block.push(@exit(true)) }
  block
}

fn Maker.last_words(edit self, is_in_loop: Bool) -> Tree {
  if is_in_loop and @rng.chance(0.6) { return [:jump(:exit_loop)] }

  match @rng.below(6) {
    0 | 1 => [:throw(@name("e"))]
    2 => [:return_value(@name("v"))]
    3 => [:set_result(@name("v"))]
    4 => [:action(@name("s")), @exit(is_in_loop)]
    else => [:action(@name("s"))]
  }
}

fn Maker.header(edit self) -> Header<Text> {
  match @rng.below(5) {
    0 | 1 => :forever
    2 => :over(@name("t"))
    else => :as_long_as(@dense_condition())
  }
}

fn Maker.dense_condition(edit self) -> Condition<Text> {
  match @rng.below(10) {
    0 => :negated(@dense_condition())
    1 => :both(@dense_condition(), @dense_condition())
    2 => :either(@dense_condition(), @dense_condition())
    else => :test(@name("t"))
  }
}

fn Maker.exit(edit self, is_in_loop: Bool) -> Statement<Text, Text> {
  if @may_throw and @rng.chance(0.3) { return :throw(@name("e")) }

  match @rng.below(if is_in_loop { 6 } else { 3 }) {
    0 | 1 => :jump(:exit_function)
    2 => :return_value(@name("v"))
    3 | 4 => :jump(:exit_loop)
    else => :jump(:next_iteration)
  }
}

fn Maker.condition(edit self) -> Condition<Text> {
  match @rng.below(24) {
    0..=2 => :negated(@condition())
    3 => :both(@condition(), @condition())
    4 => :either(@condition(), @condition())
    5 => :flag(0)
    else => :test(@name("t"))
  }
}

// Returns the names of the user's statements and tests, once for each time that they're written.
pub fn names_in(tree: Tree) -> List<Text> {
  words = show(tree).replace(":", " ").words().map(word => copy word)
  words.filter(word => word.size > 1 and word[1].is_digit())
}

test "no name is used twice in a drawn tree" (seed: u64, may_throw: Bool) {
  names = names_in(
    each(
      random_tree(seed, may_throw),
      dense_tree(seed, 12, may_throw: may_throw),
      layered_tree(seed, may_throw),
      search_tree(seed, 4),
      flagged_tree(seed, 8, 2),
      putting_off_tree(seed, 5, 2),
    )
  )
  expect Set.of(names).size == names.size
}
