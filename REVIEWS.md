# Reviews

## 2027-01-09, at 5a0c7b8
No wrong answer was found. There's one bug, which is about time. Bodies are in the notation of tests/notation.tests, and times are from `stet build`.

### Bug: `remove_flags` takes minutes if guards read many flags
**Input.** A run of steps, each skipped once any of a group's flags is set, as when gotos have been turned into flags. Split 100 flags into groups of k. For each group, write these in turn:
1. `flag0=false flag1=false …`, for each of its flags.
2. `if not flag0 and not flag1 and … { x if a { flagN=true } }`, 250 × k times. The condition reads all k flags, and N goes through them in turn.
3. `if flag0 { return } if flag1 { return } …`, for each of its flags.

Whatever k is, that's 100,300 statements, two levels deep, with 100 flags.

**The right answer** is a body with no flags, in a few seconds. The ticket that added `remove_flags` allows such a body "a few seconds at most", and the latest one repeats that. README.md gives 2 to 5 s if most statements use a flag, and 9 s for the slowest known shape.

**What it did.** All the flags went, but slowly:

| Flags in each condition | 1 | 5 | 10 | 25 | 100 |
|-|-|-|-|-|-|
| Time | 1.7 s | 4.7 s | 11 s | 41 s | 348 s |

With k = 100 and only 2,500 steps (10,300 statements), it takes 25 s. `flatten` takes 6 ms on the body for k = 25. That body was as slow before statements could move (c8f8fab).

### For the owner to decide
README.md or NOTES.md allows each of these, but a user could be hurt.
- **Should a long body with thousands of flags be quick too?** Take `flag0=false for i { if a { flag0=true break } } if flag0 { throw:e }` 14,000 times, and then `x`. With one flag throughout, `remove_flags` takes 0.05 s. With a new flag each time, as a decompiler might number them, it takes 216 s (5 s for 3,000). Before the last ticket it took 0.04 s, and kept the flags.
- **Should a long, flat body be quick when its single-exit form is deep?** `single_exit` takes 73 s on 33,000 of `while a { if b { return } }` and then `x`. The single-exit form of 50,000 of `if a { return:v } x` is made at once, but then `flatten` takes 50 s on it, and `remove_flags` 46 s. With a million guards, `single_exit` runs out of stack, and panics. Half a million work.
- **Should `remove_flags` take out a flag that only its own flattening frees?** `flag0=false if a { if b { flag0=true } } if not flag0 { throw:e } x` gives `flag0=false if a and b { flag0=true } if not flag0 { throw:e } x`. A second call then gives `if not a or not b { throw:e } x`. Flattening first is no cure, since that can keep a flag too: it turns `flag0=false if a { if flag0 { return } }`, whose flag goes, into `flag0=false if a and flag0 { return }`, whose flag stays.
- **The two open questions in NOTES.md** are as they're described there. The first is likely to be met, since any search with two `flag0=true break` keeps its flag.

### What was tried
All of it used a caller and models that were written for this review, and aren't committed.
- The last ticket's cases, an empty body, the lowest and highest flag numbers, and the package added to a new project with a type that can't be copied.
- Two million random bodies, of up to some 60 pieces and 4 flags. None panicked. A walk of both flow graphs showed that `remove_flags` kept every run, even one that spins without running anything. A fifth of them were checked in that way for the other two rewrites.
- On the same bodies: one that lost all its flags before the last ticket gives just what it gave then, no flag stays that went then, one that keeps all its flags gives what `flatten` gives, and a flag from `single_exit` always goes, flattened or not.
- On 2.5 million small bodies with one flag that jumps alone can't remove, a search of every order of jumps and moves agreed on whether it goes. It gave up on two.
- Some 20 shapes of long body, for time.
