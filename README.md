# exits
This package rewrites the body of a function. It can turn nested conditions into flat guard clauses that leave early, which people find easier to read. It can also go the other way, to a body whose only exit is at its end, which some targets require. Either way, the same statements and tests run in the same order, and none of them is duplicated.

It's for compilers, decompilers and refactoring tools that are written in Stet. You give it a tree of branches and loops, and it never looks inside your own statements or tests.

## A first program
Make a program and add the package to it, where DIR is this folder:

```sh
stet new shop tool empty
cd shop
stet add DIR you/exits
```

Put this in src/main.stet. It builds one body, and prints what each of the three rewrites makes of it.

```stet
import you/exits

// Our statements and our tests are both plain texts.
type Body = exits.Block<Text, Text>

fn main() {
  check_items: Body = [:branch(:test("broken"), [:return_value("refund")], [])]
  if_paid: Body = [:repeat(:over("items"), check_items), :action("send")]
  body: Body = [:branch(:test("paid"), if_paid, [:return_value("unpaid")])]
  Console.print("as written:   {show(body)}")
  Console.print("flatten:      {show(exits.flatten(body))}")

  single = exits.single_exit(body)
  Console.print("single_exit:  {show(single)}")
  Console.print("remove_flags: {show(exits.remove_flags(single))}")
}

// The package only rewrites trees, so printing them is up to us.
fn show(body: Body) -> Text {
  body.map(statement => match statement {
    :action(name) => name
    :branch(test, then, []) => "if {show_test(test)} \{ {show(then)} }"
    :branch(test, then, otherwise) =>
      "if {show_test(test)} \{ {show(then)} } else \{ {show(otherwise)} }"
    :repeat(:forever, round) => "loop \{ {show(round)} }"
    :repeat(:as_long_as(test), round) => "while {show_test(test)} \{ {show(round)} }"
    :repeat(:over(items), round) => "for {items} \{ {show(round)} }"
    :jump(:exit_function) => "return"
    :jump(:exit_loop) => "break"
    :jump(:next_iteration) => "continue"
    :return_value(value) => "return:{value}"
    :set_result(value) => "result:{value}"
    :set_flag(flag, value) => "flag{flag}={value}"
    :throw(name) => "throw:{name}"
  }).join(" ")
}

fn show_test(condition: exits.Condition<Text>) -> Text {
  match condition {
    :test(name) => name
    :flag(flag) => "flag{flag}"
    :negated(inner) => "not {show_test(inner)}"
    :both(first, second) => "( {show_test(first)} and {show_test(second)} )"
    :either(first, second) => "( {show_test(first)} or {show_test(second)} )"
  }
}
```

Then `stet run` prints:

```text
as written:   if paid { for items { if broken { return:refund } } send } else { return:unpaid }
flatten:      if not paid { return:unpaid } for items { if broken { return:refund } } send
single_exit:  flag0=false if paid { for items { if broken { result:refund flag0=true break } } if not flag0 { send } } else { result:unpaid }
remove_flags: if not paid { return:unpaid } for items { if broken { return:refund } } send
```

`flatten` has made a guard of the unpaid case. `single_exit` has replaced each return by a setting of the function's result. It needed a *flag*, which is a Boolean variable, to skip `send` after the loop. `remove_flags` has taken that flag out again.

This page, NOTES.md and the tests all write bodies as that output does. Statements are separated by spaces, and a word such as `send`, `x` or `a` stands for one of your statements or tests. The table under [The tree](#the-tree) has the rest. For a printer that writes something like JavaScript, see demo/main.stet.

## The calls
| Call | What it does |
|-|-|
| `flatten(body)` | It inverts conditions, merges nested tests, removes an else beside an exit, and makes guard clauses with `return`, `continue` or `break`. |
| `single_exit(body)` | It moves what a return skips into a branch, and turns a return in a loop into a `break`. It adds at most one flag. |
| `remove_flags(body)` | It takes out the flags that only stand for a `return`, a `break` or a `continue`, or only put off a throw or a returned value, and flattens what's left. |
| `nesting(body)` | It returns the deepest nesting of branches and loops. An `else if` counts as a level. |
| `has_early_return(body)` | It says whether there's a return anywhere but the very end. |
| `sets_result(body)` | It says whether the function needs a variable for its result. |
| `flags(body)` | It returns the flags that the body reads or sets, each once and in rising order, so that you can declare them. |

All three rewrites take a whole function's body. They drop what follows an exit, except that `single_exit` doesn't touch a body that has no early return. They fail with `OutsideLoop` if a break or a continue isn't in a loop.

## The tree
A `Block<A, T>` is a list of statements, where A is your type of statement and T your type of test. They can be any types that own their data, such as Text but not Str.

| Statement | Written as | Meaning |
|-|-|-|
| `:action(x)` | `x` | It runs one of your statements, which is taken to go on to the next. |
| `:branch(condition, then, otherwise)` | `if a { x } else { y }` | Either block may be empty. |
| `:repeat(:forever, body)` | `loop { x }` | It's an endless loop. |
| `:repeat(:as_long_as(condition), body)` | `while a { x }` | It tests the condition before each round. |
| `:repeat(:over(i), body)` | `for i { x }` | It has a header that must stay as it is, such as `for item in items`. |
| `:jump(:exit_function)` | `return` | It ends the function. |
| `:jump(:exit_loop)`, `:jump(:next_iteration)` | `break`, `continue` | They apply to the innermost loop. |
| `:return_value(v)` | `return:v` | It ends the function, which gives back v. |
| `:set_result(v)` | `result:v` | It sets the function's result, which is given back at its end and at each bare `return`. |
| `:set_flag(0, true)` | `flag0=true` | It sets the flag with that number. Declare each flag for the whole function. |
| `:throw(e)` | `throw:e` | It runs one of your statements that always throws. The function ends there with no result, since nothing in the body catches it. |

A condition is `:test(a)`, `:flag(0)`, `:negated(c)`, `:both(c, d)` or `:either(c, d)`, which are written as `a`, `flag0`, `not c`, `c and d` and `c or d`. The last two short-circuit.

Your statements mustn't hide a return, a break, a continue or a goto, though any of them may throw. They mustn't read or set a flag either. Statements move from one block to another, so a block mustn't be a scope that matters: give local variables distinct names first, and make cleanups explicit.

## What's proved
These hold for every tree:
- Whatever the tests answer, and whatever the flags hold at the start, each rewrite runs the same statements and tests in the same order, gives the same results and ends in the same way, by returning or by throwing. That includes runs that never end, with one gap: if your body would spin forever without running anything, it's only tested that the result of `remove_flags` spins there too.
- An `:over` loop starts, and asks for its next item, at just the same points. So its header is never turned into a test.
- None of your statements, tests, headers or flags is written more often than it was, and there are no more loops than there were. The compiler doesn't let the package copy an A or a T either.
- `flatten` and `remove_flags` add no flag. `single_exit` adds at most one, which the body neither reads nor sets, and its first statement then sets it to false.
- Neither `flatten` nor `remove_flags` increases the deepest nesting.
- `flatten` and `remove_flags` leave nothing to flatten. Nothing follows an exit, no else is left beside one, no nested tests are left to merge, and no guard is left to make or to swap with shallower code. An `if` whose arms each hold at most one simple statement needn't become a guard.
- Flattening the result of either one changes nothing.
- The single-exit form has no early return, and a body that had none comes back unchanged.
- No result has an unreachable statement, unless `single_exit` gave back a body that had one and no early return. A statement is unreachable if it follows a jump, a return, a throw, an endless loop with no break of its own, or a branch of which neither arm can reach its end.
- A body is refused exactly when it has a break or a continue outside any loop, and no result has one.
- `flags` gives exactly the flags that the body reads or sets, in rising order.
- No rewrite loops forever. Neither `flatten` nor `single_exit` panics, unless it runs out of stack or a count of statements or flags overflows an Int.

Less is proved of `remove_flags`. It isn't proved never to panic, and the rules above are about the bodies that it returns. Two things are checked on every call, and it panics if either fails: that no statement is duplicated by a move, and that a flag that goes has no read left. That any flag goes at all is only tested, and so is that a second call changes nothing.

The proofs are only as good as their definitions, such as what it means to run a tree. Those are in rewrite/definitions/. A run is its statements, tests and results, so nothing is said of what a flag holds once the function has ended, or of an `:action` that throws. The proofs are checked for the types that the demo and the scripts use, and for Int, and the code can't tell one type from another.

## What's only tested
- A flag is only added when it's needed. 240,000 random bodies, with loops, throws, `and`, `or` and `not`, are compared with a model of their flow graph. The model never reshapes a loop. Another 60,000 get a flag after flattening exactly when they did before.
- A result with a new flag keeps your loops. In thousands of them, the headers around each statement, test and loop are compared with the body's.
- The right flags go, by the right jumps and moves. On 79,500 random bodies, `remove_flags` gives exactly what a slow model of the rules below gives, when that and `flatten` take turns until nothing changes. On 15,000 small ones, a search of every order of jumps and moves does no better. Thousands more show that a flag from `single_exit` goes, that nothing moves if jumps are enough for all the flags, and that only a throw or a returned value moves into or out of a loop.
- A second `remove_flags` changes nothing. That's tried on 84,000 random bodies.
- Examples check the exact form of each result, such as which arm becomes the guard when either could, and which number a new flag gets.
- Time grows in step with a long, shallow body's size. Some 630 shapes are timed against short ones, for `flatten` and `single_exit`. So are 48 shapes with a flag for each search, for `remove_flags`, which is also timed on some 45 large or deep bodies.
- A program that adds the package can be released. That's tried with seven pairs of types, among them syntax trees, and with four for a program whose own claim needs the package's. The program above is run too, and has to print what's shown.
- The definitions mean what this page says. Thousands of random trees are also run through a separate interpreter, before and after each rewrite.

## Limits
A body of 100,000 statements usually takes well under a second, but a few shapes take a minute or so. SPEED.md has the times. The calls are recursive, so tens of thousands of levels of nesting, in a body, a condition or a result, may run out of stack, which is a panic.

Your release doesn't repeat the package's proofs, whatever your types are, unless a claim or a `must` line of your own needs one. Then it's searched for again with your types, which takes a minute or so, and might reach the prover's limit. If it does, keep your statements and tests in lists, and pass their positions in a `Block<Int, Int>`. A program that says `must terminate` is refused with any types, since nothing limits how deep the calls go.

## Working on the package
rewrite/README.md is a map of the code, and NOTES.md has the rules that it must keep. Check a change with `stet prove --thorough`, and then `stet test --thorough --scripts`, which runs the tests in tests/ and the scripts in test/. The two scripts in slow/ take longer, and each says how to run it.

## The finer rules
You only need these to predict exactly what a rewrite will give. NOTES.md has the choices that they leave open.

### Throws
A `:throw` is an exit, but it isn't a return. `flatten` treats it as it does `return:v`, so it can end a guard. `has_early_return` and `sets_result` don't count it, and `single_exit` keeps it as a throw, and sets no flag for it.

### When there's a flag
`single_exit` adds a flag in three cases, and sets it to false in the first statement.
- **Without loops,** it only adds one if no arrangement of branches, `and`, `or` and `not` could do without one, short of duplicating something of yours.
- **After a loop that has a return,** it adds one if the return has something to skip, even just a throw. But what follows moves into the loop instead, if nothing else leads to it, the header isn't `:over`, and the loop's other ways out can be made into one without a flag.
- **For a return inside two loops,** it adds one unless the inner loop is endless, or what follows it leads to the function's end without going round the outer loop again, and either does nothing or can move into the inner one.

Code only moves into loops if that leaves the whole body with no new flag. If it gets one anyway, each loop keeps its header, its breaks aren't fused, and what followed it stays outside it.

No loop is invented, dropped, stretched or fused with another, and no code moves out of one, though that could save some of those flags. NOTES.md has examples.

### Which flags go
`remove_flags` turns `flag0=false for i { if a { result:v flag0=true break } } if not flag0 { result:w }` into `for i { if a { return:v } } return:w`.

It takes one flag at a time. Your tests may answer either way, and so may any other flag that hasn't gone yet. A flag may hold either value until it's first set, and nobody reads it once the function has ended.

- A read is *settled* if it sees the same value on every path that reaches it, or if no path does.
- A jump may be written at a place in a block where the flag can have only one value, even the end of an else that you didn't write. From there, control must go by nothing but jumps and reads of this flag to the function's end, for a `return`, or else to just past the innermost loop, for a `break`, or else to that loop's next round, for a `continue`. A `for` header on the way rules it out. It's only written if it skips a read that isn't settled yet.
- If control goes from such a place, in the same way, to a throw or a returned value, that lone statement may move to where the jump would be. So `flag0=false for i { if a { flag0=true break } } if flag0 { throw:e } x` becomes `for i { if a { throw:e } } x`. A setting of the result counts as a returned value if control goes on from it, in the same way, to the function's end. It too has to skip a read that isn't settled yet, and is written as late as it can be. If the statement for either value would do, the one for true moves.
- Nothing is duplicated, so a statement doesn't move if it would have to be in two places, as when two breaks lead to it, or when it's also reached some other way, as in `if flag0 or b { throw:e }`.
- If that settles all of its reads, the flag goes. Its settings are dropped, and each read gives way to its value. An arm or a loop that can no longer run is dropped, and a `while` whose condition is always true becomes an endless loop.
- But it stays if a test would be left to run with its answer ignored, as in `a and flag0` where the flag is always false.
- A flag that stays keeps its number, its settings and its reads, and gets no jump, and nothing moves for it. If none goes, you get just what `flatten` gives.

One flag's going may free another, so it goes on until no more can. Statements only move for a flag when no more flags can go without that. Flattening may free one too, so the flattened body is tried again in the same way, until nothing changes. A flag that `single_exit` added always goes, even if the body has been flattened since. Nothing else of yours moves into or out of a loop. `flags` tells you which are left to declare.

Since flags go one at a time, two that each stand in the other's way both stay. Here the header and the guard read them in opposite orders, and the body comes back unchanged:

```
flag0=false flag1=false
while not flag0 and not flag1 {
  if a { flag0=true } else { if b { flag1=true } }
  if not flag1 and not flag0 { x }
}
y
```

If the guard reads them in the header's order, you get `loop { if a { break } if b { break } x } y`.

A jump can be in the way of a move, and only three orders of the two are tried. So a flag that's reused can stay if its uses need different orders. NOTES.md has an example.
