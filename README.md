# exits
Rewrites a function's body between nested conditions and flat guard clauses. It's for compilers, decompilers and refactoring tools, and never looks inside your statements or tests, which can be of any type that owns its data, such as Text but not Str.

Add it with `stet add DIR you/exits`, where DIR is this folder.

```stet
import you/exits

// if paid { pack; send } else { return unpaid }
const body: exits.Block<Text, Text> = [
  :branch(:test("paid"), [:action("pack"), :action("send")], [:return_value("unpaid")]),
]

// if not paid { return unpaid } pack; send
expect exits.flatten(body) == [
  :branch(:negated(:test("paid")), [:return_value("unpaid")], []),
  :action("pack"),
  :action("send"),
]

// if paid { pack; send } else { result = unpaid }
expect exits.single_exit(body) == [
  :branch(:test("paid"), [:action("pack"), :action("send")], [:set_result("unpaid")]),
]
```

demo/main.stet is a whole program, with a printer that you can start from.

| Call | What it does |
|-|-|
| `flatten(body)` | Inverts conditions, merges nested tests, removes an else beside an exit, and makes guard clauses with `return`, `continue` or `break`. |
| `single_exit(body)` | Moves what a return skips into a branch, and turns a return in a loop into a `break`. It adds at most one flag. |
| `remove_flags(body)` | Takes out the flags that only stand for a `return`, a `break` or a `continue`, or only put off a throw or a returned value, and flattens what's left. |
| `nesting(body)` | Returns the deepest nesting of branches and loops. An `else if` counts as a level. |
| `has_early_return(body)` | Says whether there's a return anywhere but the very end. |
| `sets_result(body)` | Says whether the function needs a variable for its result. |
| `flags(body)` | Returns the flags that the body reads or sets, each once and in rising order, so that you can declare them. |

All three rewrites take a whole function's body. They drop what follows an exit, except that `single_exit` doesn't touch a body that has no early return. They fail with `OutsideLoop` if a break or a continue isn't in a loop.

## The tree
A `Block<A, T>` is a list of statements, where A is your type of statement and T your type of test.

| Statement | Meaning |
|-|-|
| `:action(a)` | One of your statements, which is taken to go on to the next. |
| `:branch(condition, then, otherwise)` | An `if`. Either block may be empty. |
| `:repeat(header, body)` | A loop. Its header is `:forever`, `:as_long_as(condition)`, or `:over(t)` for one that must stay as it is, such as `for item in items`. |
| `:throw(a)` | One of your statements that always throws. It runs, and the function ends there with no result, since nothing in the body catches it. |
| `:jump(:exit_function)`, `:jump(:exit_loop)`, `:jump(:next_iteration)` | `return`, `break` and `continue`. |
| `:return_value(a)` | `return a`. |
| `:set_result(a)` | `result = a`. The function gives back `result` at its end, and at each `:exit_function`. |
| `:set_flag(n, value)` | Sets Boolean variable n. Declare it for the whole function. `single_exit` sets its own flag to false in the first statement. |

A condition is `:test(t)`, `:flag(n)`, `:negated(c)`, `:both(c, d)` or `:either(c, d)`. The last two short-circuit.

A `:throw` is an exit, but it isn't a return. `flatten` treats it as it does `return a`, so it can end a guard. `has_early_return` and `sets_result` don't count it, and `single_exit` keeps it as a throw, and sets no flag for it.

Your statements mustn't hide a return, a break, a continue or a goto, though any of them may throw. They mustn't read or set a flag either. Statements move from one block to another, so a block mustn't be a scope that matters: give local variables distinct names first, and make cleanups explicit.

## When there's a flag
- **Without loops,** only if no arrangement of branches, `and`, `or` and `not` could do without one, short of duplicating something of yours.
- **After a loop that has a return,** if the return has something to skip, even just a throw. But what follows moves into the loop instead, if nothing else leads to it, the header isn't `:over`, and the loop's other ways out can be made into one without a flag.
- **For a return inside two loops,** unless the inner loop is endless, or what follows it leads to the function's end without going round the outer loop again, and either does nothing or can move into the inner one.

Code only moves into loops if that leaves the whole body with no new flag. If it gets one anyway, each loop keeps its header, its breaks aren't fused, and what followed it stays outside it.

No loop is invented, dropped, stretched or fused with another, and no code moves out of one, though that could save some of those flags. NOTES.md has examples.

## Which flags go
`remove_flags` turns `done = false; for i { if a { result = v; done = true; break } } if not done { result = w }` into `for i { if a { return v } } return w`.

It takes one flag at a time. Your tests may answer either way, and so may any other flag that hasn't gone yet. A flag may hold either value until it's first set, and nobody reads it once the function has ended.

- A read is *settled* if it sees the same value on every path that reaches it, or if no path does.
- A jump may be written at a place in a block where the flag can have only one value, even the end of an else that you didn't write. From there, control must go by nothing but jumps and reads of this flag to the function's end, for a `return`, or else to just past the innermost loop, for a `break`, or else to that loop's next round, for a `continue`. A `for` header on the way rules it out. It's only written if it skips a read that isn't settled yet.
- If control goes from such a place, in the same way, to a throw or a returned value, that lone statement may move to where the jump would be. So `found = false; for i { if a { found = true; break } } if found { throw e } x` becomes `for i { if a { throw e } } x`. A setting of the result counts as a returned value if control goes on from it, in the same way, to the function's end. It too has to skip a read that isn't settled yet, and is written as late as it can be. If the statement for either value would do, the one for true moves.
- Nothing is duplicated, so a statement doesn't move if it would have to be in two places, as when two breaks lead to it, or when it's also reached some other way, as in `if flag0 or b { throw:e }`.
- If that settles all of its reads, the flag goes. Its settings are dropped, and each read gives way to its value. An arm or a loop that can no longer run is dropped, and a `while` whose condition is always true becomes an endless loop.
- But it stays if a test would be left to run with its answer ignored, as in `a and flag0` where the flag is always false.
- A flag that stays keeps its number, its settings and its reads, and gets no jump, and nothing moves for it. If none goes, you get just what `flatten` gives.

One flag's going may free another, so it goes on until no more can. Statements only move for a flag when no more flags can go without that. Flattening may free one too, so the flattened body is tried again in the same way, until nothing changes. A flag that `single_exit` added always goes, even if the body has been flattened since. Nothing else of yours moves into or out of a loop. `flags` tells you which are left to declare.

Since flags go one at a time, two that each stand in the other's way both stay. Here the header and the guard read them in opposite orders, and the body comes back unchanged:

```
flag0=false flag1=false
while not flag0 and not flag1 {
  if a { flag0=true } else { if b { flag1=true } }
  if not flag1 and not flag0 { x }
}
y
```

If the guard reads them in the header's order, you get `loop { if a { break } if b { break } x } y`.

A jump can be in the way of a move, and only three orders of the two are tried. So a flag that's reused can stay if its uses need different orders. NOTES.md has an example.

## What's proved
For every tree, with throws or without:
- Whatever the tests answer, and whatever the flags hold at the start, each rewrite runs the same statements and tests in the same order, gives the same results and ends in the same way, by returning or by throwing. That includes runs that never end, with one gap: if your body would spin forever without running anything, it's only tested that the result of `remove_flags` spins there too.
- An `:over` loop starts, and asks for its next item, at just the same points. So its header is never turned into a test.
- None of your statements, tests, headers or flags is written more often than it was, and there are no more loops than there were. The compiler doesn't let the package copy an A or a T either.
- `flatten` and `remove_flags` add no flag. `single_exit` adds at most one, which the body neither reads nor sets, and its first statement then sets it to false.
- Neither `flatten` nor `remove_flags` increases the deepest nesting.
- `flatten` and `remove_flags` leave nothing to flatten. Nothing follows an exit, no else is left beside one, no nested tests are left to merge, and no guard is left to make or to swap with shallower code. An `if` whose arms each hold at most one simple statement needn't become a guard.
- Flattening the result of either one changes nothing.
- The single-exit form has no early return, and a body that had none comes back unchanged.
- No result has an unreachable statement, unless `single_exit` gave back a body that had one and no early return. A statement is unreachable if it follows a jump, a return, a throw, an endless loop with no break of its own, or a branch of which neither arm can reach its end.
- A body is refused exactly when it has a break or a continue outside any loop, and no result has one.
- `flags` gives exactly the flags that the body reads or sets, in rising order.
- No rewrite loops forever. Neither `flatten` nor `single_exit` panics, unless it runs out of stack or a count of statements or flags overflows an Int.

Less is proved of `remove_flags`. It isn't proved never to panic, and the rules above are about the bodies that it returns. Two things are checked on every call, and it panics if either fails: that no statement is duplicated by a move, and that a flag that goes has no read left. That any flag goes at all is only tested, and so is that a second call changes nothing.

The proofs stop at their definitions, which are in rewrite/definitions/. meaning.stet says what it means to run a tree, pieces.stet what counts as a copy, flatness.stet when flattening is finished, reachability.stet what can be reached, and measures.stet what nesting and an early return are. A run is its statements, tests and results, so nothing is said of what a flag holds once the function has ended, or of an `:action` that throws. The proofs are checked for the types that the demo and the scripts use, and for Int, and the code can't tell one type from another.

Your release doesn't repeat these proofs, whatever your types are, unless a claim or a `must` line of your own needs one. Then it's searched for again with your types, which takes a minute or so, and might reach the prover's limit. If it does, keep your statements and tests in lists, and pass their positions in a `Block<Int, Int>`. A program that says `must terminate` is refused with any types, since nothing limits how deep the calls go.

## What's only tested
- That a flag is only added when it's needed. 240,000 random bodies, with loops, throws, `and`, `or` and `not`, are compared with a model of their flow graph. The model never reshapes a loop. Another 60,000 get a flag after flattening exactly when they did before.
- That a result with a new flag keeps your loops. In thousands of them, the headers around each statement, test and loop are compared with the body's.
- Which flags go, which jumps are written for them, and which statements move. On 79,500 random bodies, `remove_flags` gives exactly what a slow model of the rules above gives, when that and `flatten` take turns until nothing changes. On 15,000 small ones, a search of every order of jumps and moves does no better. Thousands more show that a flag from `single_exit` goes, that nothing moves if jumps are enough for all the flags, and that only a throw or a returned value moves into or out of a loop.
- That a second `remove_flags` changes nothing, on 84,000 random bodies.
- Which arm becomes the guard when either could, that the new flag has the lowest free number, and the exact form of each result. These have examples.
- How time grows. Some 630 shapes of long, shallow body are timed against short ones, for `flatten` and `single_exit`. So are 48 shapes with a flag for each search, for `remove_flags`, which is also timed on some 45 large or deep bodies.
- That a program which adds the package can be released. That's tried with seven pairs of types, among them syntax trees, and with four for a program whose own claim needs the package's.
- That the definitions mean what this page says. Thousands of random trees are also run through a separate interpreter, before and after each rewrite.

## Size
Time grows with a tree's size times its depth, or its result's depth if that's greater. `flatten` and `single_exit` each take about 0.2 s for a million statements, and 0.2 to 0.7 s for 5,000 levels.

`remove_flags` takes a few times that, and then more for each flag, in step with the statements that use the flag and those around them:

| Body | Time |
|-|-|
| 100,000 statements a few levels deep, with 100 flags | 0.05 s, or up to 2 s if most statements use a flag |
| The same, with 25 of the flags in each of 25,000 guards | 1.5 s |
| The same, with all 100 in each guard | 10 s, or up to 25 s if they are read out of order |
| 14,000 searches whose throws move, with one flag or with one each | 0.2 s |
| One flag that leaves 5,000 nested loops | 0.2 s |

Two things cost more. A flag that hasn't gone is tried again whenever another goes near it. That's quick if both of its values pass through one of your statements or tests on their way to a read, as with most flags that stay, but otherwise all of its uses are read again. So the slowest long body that's known, at 30 to 55 s, has 7,000 searches with a flag each, taking turns with 7,000 that share one. And each time that flattening frees a flag, the whole body is tried again, which takes 1.5 s for a chain of 100 such flags among 100,000 statements.

A flat body can have a deep single-exit form, since each guard clause in a row becomes a level, and each loop that takes in what follows it becomes two. Guards that only jump are joined instead, into a condition that's as deep as their row is long, which `nesting` doesn't count. With tens of thousands of levels, a call can take a minute: `single_exit` takes 35 to 75 s on a row of 33,000 loops that return, and `flatten` or `remove_flags` 50 s on the single-exit form of 50,000 guards. The calls are recursive, so tens of thousands of levels of either kind may run out of stack, which is a panic.
