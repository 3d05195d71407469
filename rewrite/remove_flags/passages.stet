// Sums up how control can get through some statements, whatever their conditions answer. It's all
// that a flag's removal needs to know of those that neither read nor set the flag.

import ../tree { Jump }
import ./shortcuts { Lone }

internal data Passage {
  deeds: Deeds = :others,
  finishes: Bool = true,
  breaks: Few = 0,
  continues: Few = 0,
}

// What the statements do besides jumping. `lone` is just one statement that could move.
internal type Deeds = nothing | lone(Lone) | others

// Two are as good as any more, since a statement can't move to two places.
type Few = u8 where it <= 2

internal const empty_passage = Passage { deeds: :nothing }

internal fn passage_of_jump(jump: Jump) -> Passage {
  Passage {
    deeds: :nothing,
    finishes: false,
    breaks: if jump is :exit_loop { 1 } else { 0 },
    continues: if jump is :next_iteration { 1 } else { 0 },
  }
}

internal fn Passage.followed_by(self, next: Passage) -> Passage {
  if not @finishes { return self }

  deeds: Deeds = match (@deeds, next.deeds) {
    (:nothing, only) | (only, :nothing) => only
    else => :others
  }

  Passage { ..@beside(next), deeds, finishes: next.finishes }
}

// Returns the passage through a branch whose arms have these two.
internal fn Passage.beside(self, other: Passage) -> Passage {
  Passage {
    finishes: @finishes or other.finishes,
    breaks: min(@breaks + other.breaks, 2),
    continues: min(@continues + other.continues, 2),
  }
}

// Returns the passage through a loop whose body has this one.
internal fn Passage.repeated(self, is_endless: Bool) -> Passage {
  if not is_endless { return Passage {} }

  goes_round = @finishes or @continues > 0
  Passage { deeds: if goes_round { :others } else { @deeds }, finishes: @breaks > 0 }
}
