// What the scripts build their bodies from.

import exits { Flag }

pub type Body = exits.Block<Int, Int>
pub type Statement = exits.Statement<Int, Int>
pub type Condition = exits.Condition<Int>

pub fn when(take condition: Condition, take then: Body) -> Statement {
  :branch(condition, then, [])
}

// if t { flag0=true break }
pub fn found(flag: Flag) -> Statement { when(:test(0), [:set_flag(flag, true), :jump(:exit_loop)]) }

pub fn repeated(piece: Body, count: Int) -> Body {
  List.filled(count, piece).flat_map(each => each)
}

// The order in which a body has its flags. They're always tried in rising order.
pub type Order = rising | falling | shuffled

// Returns the flags below `count`, which mustn't be a multiple of 37.
pub fn Order.flags(self, count: Int) -> List<Flag> {
  List.filled_by(count, at => match self {
    :rising => at
    :falling => count - 1 - at
    :shuffled => at * 37 % count
  })
}
