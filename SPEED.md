# How long the rewrites take
These times are for an optimized build, as `stet build` or a release makes.

Time grows with a tree's size times its depth, or its result's depth if that's greater. `flatten` and `single_exit` each take about 0.2 s for a million statements, and 0.2 to 0.7 s for 5,000 levels.

`remove_flags` takes a few times that, and then more for each flag, in step with the statements that use the flag and those around them:

| Body | Time |
|-|-|
| 100,000 statements a few levels deep, with 100 flags | 0.05 s, or up to 2 s if most statements use a flag |
| The same, with 25 of the flags in each of 25,000 guards | 1.5 s |
| The same, with all 100 in each guard | 10 s, or up to 25 s if they are read out of order |
| 14,000 searches whose throws move, with one flag or with one each | 0.2 s |
| One flag that leaves 5,000 nested loops | 0.2 s |

Two things cost more. A flag that hasn't gone is tried again whenever another goes near it. That's quick if both of its values pass through one of your statements or tests on their way to a read, as with most flags that stay, but otherwise all of its uses are read again. So the slowest long body that's known, at 30 to 55 s, has 7,000 searches with a flag each, taking turns with 7,000 that share one. And each time that flattening frees a flag, the whole body is tried again, which takes 1.5 s for a chain of 100 such flags among 100,000 statements.

A flat body can have a deep single-exit form, since each guard clause in a row becomes a level, and each loop that takes in what follows it becomes two. Guards that only jump are joined instead, into a condition that's as deep as their row is long, which `nesting` doesn't count. With tens of thousands of levels, a call can take a minute: `single_exit` takes 35 to 75 s on a row of 33,000 loops that return, and `flatten` or `remove_flags` 50 s on the single-exit form of 50,000 guards. The calls are recursive, so tens of thousands of levels of either kind may run out of stack, which is a panic.
