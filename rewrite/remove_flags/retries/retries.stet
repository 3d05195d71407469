// Spares the work of trying again a flag that would only fail again.
//
// All of this folder only saves time. The answer would be the same if every flag that's left were
// tried afresh whenever another had gone, as it is in tests/flag_model.tests. There are three
// savings:
// - A flag that has failed rests until the body changes near it, which snapshots.stet finds out.
// - When it's woken, needs.stet can often see that it has to stay, without making its outline.
// - If its outline is the one that it last failed on, nothing is planned again.

import ../../tree { Flag }
import ../flag_sets { FlagSet }
import ../nodes { Node }
import ../outlines { Outline, outline_of }
import ./needs { is_needed }
import ./snapshots { Snapshot, snapshot_of }

pub type Retries { failures: Map<Flag, Failure>, resting: Set<Flag> }

// Why a flag didn't go when it was last tried by jumps.
type Failure = needed | stuck_on(Frozen<Outline>)

pub type Outlook =
  | hopeless   // Neither jumps nor moves can free the flag, as the body stands.
  | unchanged  // Jumps would get just as far as they did last time.
  | worth_trying(Outline)

pub fn Retries.new() -> Retries { Retries { failures: Map(), resting: Set() } }

// A flag that isn't worth trying goes back to rest.
pub fn Retries.look_at<T: Owned>(edit self, edit body: Node<T>, flag: Flag) -> Outlook {
  claim identical(body.block(), (old body).block())

  // Most flags go at their first try, and then the search would be wasted.
  edit failure = @failures.get(flag) else return :worth_trying(outline_of(body, flag))
  if is_needed(edit body, flag) {
    failure = :needed
    @resting.add(flag)
    return :hopeless
  }

  outline = outline_of(body, flag)
  if not (failure is :stuck_on(last) and last.value == outline) { return :worth_trying(outline) }

  @resting.add(flag)
  :unchanged
}

// Jumps weren't enough for this outline.
pub fn Retries.rest(edit self, flag: Flag, take outline: Frozen<Outline>) {
  @failures[flag] = :stuck_on(outline)
  @resting.add(flag)
}

// This is for a flag that's about to go. It returns what `wake` will need once it has.
pub fn Retries.watch<T: Owned>(edit self, body: Node<T>, going: Flag) -> Snapshot? {
  _ = @failures.swap_remove(going)
  @resting.swap_remove(going)
  if @resting.is_empty() { none } else { snapshot_of(body, going) }
}

// Returns the resting flags near which the body has changed. They rest no longer.
pub fn Retries.wake<T: Owned>(edit self, before: Snapshot?, body: Node<T>) -> List<Flag> {
  var changed = List<FlagSet>(), woken = List<Flag>()
  if before is some(snapshot) { snapshot.find_changes(body, edit changed) }
  for nearby in changed {
    for flag in nearby.shared_with(@resting) {
      @resting.swap_remove(flag)
      woken.push(flag)
    }
  }

  woken
}
