// A set of flags that's cheap to copy. Most have one flag at most, and those need no memory.

import ../tree { Flag }

internal type FlagSet = empty | one(Flag) | many(Frozen<Set<Flag>>)

internal fn flag_set_of(take flags: Set<Flag>) -> FlagSet {
  claim every flag: Flag { result.has(flag) == (old flags).has(flag) }

  match flags.size {
    0 => :empty
    1 => :one(flags.key_at(0))
    else => :many(Frozen.of(flags))
  }
}

// Guards in a row often read the same flags. If they share one set, it stays in the processor's
// cache. `latest` is the last set of many that this returned.
internal fn shared_set_of(take flags: Set<Flag>, edit latest: FlagSet) -> FlagSet {
  claim every flag: Flag { result.has(flag) == (old flags).has(flag) }

  if flags.size <= 1 { return flag_set_of(flags) }
  if not (latest is :many(same) and same.value == flags) { latest = flag_set_of(flags) }
  latest
}

internal fn FlagSet.has(self, flag: Flag) -> Bool {
  match self {
    :empty => false
    :one(only) => only == flag
    :many(flags) => flags.has(flag)
  }
}

// If one of the two has all of the other's flags, it's shared.
internal fn FlagSet.union(self, other: FlagSet) -> FlagSet {
  claim every flag: Flag { result.has(flag) == (@has(flag) or other.has(flag)) }

  if @has_all(other) { return self }
  if other.has_all(self) { return other }
  :many(Frozen.of(@to_set().union(other.to_set())))
}

fn FlagSet.has_all(self, other: FlagSet) -> Bool {
  match other {
    :empty => true
    :one(flag) => @has(flag)
    :many(flags) => self is :many(own) and own.has_all(flags.value)
  }
}

// Returns the flags that are in both. It only reads the smaller of the two.
internal fn FlagSet.shared_with(self, others: Set<Flag>) -> Set<Flag> {
  if self is :many(flags) and flags.size > others.size {
    others.filter(flag => flags.has(flag))
  } else {
    @to_set().filter(flag => others.has(flag))
  }
}

internal fn FlagSet.to_set(self) -> Set<Flag> {
  match self {
    :empty => Set()
    :one(flag) => Set.of([flag])
    :many(flags) => flags.value
  }
}
