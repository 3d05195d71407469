// Times the removal of flags from long bodies in which each search has a flag of its own.
//
// Time should grow only with the size of such a body. So each shape of it is timed against many
// short ones, and the machine's speed doesn't matter.

import exits { Flag }
import ./support/bodies { Body, Order, Statement, found, when }
import ./support/timing { is_linear, remove_flags_in_time }

// What each flag does. The last two stay.
type Use = throws | returns | skips_the_rest | ends_its_loop | guards_an_action | is_set_twice

// What else is in the body: flags of all the other uses, or one that runs through it and stays.
type Company = alone | other_uses | read_everywhere | read_at_the_end

type Place = function | arm | loop_body
data Shape { use: Use, company: Company, place: Place, order: Order, is_set_at_top: Bool }

const short = 50

// for i { if a { flag0=true break } }
fn search(flag: Flag) -> Statement { :repeat(:over(0), [found(flag)]) }

fn Use.piece(self, flag: Flag) -> Body {
  raise = when(:test(0), [:set_flag(flag, true)])
  match self {
    :throws => [search(flag), when(:flag(flag), [:throw(0)])]
    :returns => [search(flag), when(:flag(flag), [:jump(:exit_function)])]
    :skips_the_rest => [
      :repeat(:over(0), [:set_flag(flag, false), raise, when(:negated(:flag(flag)), [:action(0)])]),
    ]
    :ends_its_loop => [:repeat(:as_long_as(:negated(:flag(flag))), [:action(0), raise])]
    :guards_an_action => [search(flag), when(:flag(flag), [:action(0)])]
    :is_set_twice => [:repeat(:over(0), [found(flag), found(flag)]), when(:flag(flag), [:throw(0)])]
  }
}

fn Shape.body(self, count: Int) -> Body {
  var top: Body = [:set_flag(-1, false)], block: Body = []
  for at, flag in @order.flags(count) {
    edit start = if @is_set_at_top { top } else { block }
    start.push(:set_flag(flag, false))
    use = if @company is :other_uses { Use.all[at % Use.all.size] } else { @use }
    block.append(use.piece(flag))
    if @company is :read_everywhere { block.push(when(:flag(-1), [:action(0)])) }
    if @company is :read_everywhere | :read_at_the_end {
      block.push(when(:test(0), [:set_flag(-1, true)]))
    }
  }

  if @company is :read_at_the_end { block.extend([:action(0), when(:flag(-1), [:action(0)])]) }
  block.push(:action(0))
  match @place {
    :function => top + block
    :arm => top + [when(:test(0), block), :action(0)]
    :loop_body => top + [Statement.repeat(:over(0), block), :action(0)]
  }
}

// Each use is tried in each company, and the other choices take turns.
fn shapes() -> List<Shape> {
  var all = List<Shape>()
  for use in Use.all {
    for company in Company.all {
      for is_set_at_top in [false, true] {
        (place, order) = (Place.all[all.size % 3], Order.all[all.size / 3 % 3])
        all.push(Shape { use, company, place, order, is_set_at_top })
      }
    }
  }

  all
}

fn check_many_searches() {
  var body: Body = [], wanted: Body = []
  for flag in 0..14_000 {
    body.extend([:set_flag(flag, false), search(flag), when(:flag(flag), [:throw(flag)])])
    wanted.push(:repeat(:over(0), [when(:test(0), [:throw(flag)])]))
  }

  body.push(:action(0))
  wanted.push(:action(0))

  flat = remove_flags_in_time("14,000 searches", body, 10s)
  if flat != wanted { panic("the result is wrong") }
}

fn main() {
  for shape in shapes() {
    if not is_linear(short, tries: 3, count => exits.remove_flags(shape.body(count))) {
      panic("time grows faster than size for {shape}")
    }
  }

  check_many_searches()
}
