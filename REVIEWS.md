# Reviews

## 2027-01-09, at 5a0c7b8
No wrong answer was found. There's one bug, which is about time. Bodies are in the notation of tests/notation.tests, and times are from `stet build`.

### Bug: `remove_flags` takes minutes if guards read many flags
**Input.** A run of steps, each skipped once any of a group's flags is set, as when gotos have been turned into flags. Split 100 flags into groups of k. For each group, write these in turn:
1. `flag0=false flag1=false …`, for each of its flags.
2. `if not flag0 and not flag1 and … { x if a { flagN=true } }`, 250 × k times. The condition reads all k flags, and N goes through them in turn.
3. `if flag0 { return } if flag1 { return } …`, for each of its flags.

Whatever k is, that's 100,300 statements, two levels deep, with 100 flags.

**The right answer** is a body with no flags, in a few seconds. The ticket that added `remove_flags` allows such a body "a few seconds at most", and the latest one repeats that. README.md gives 2 to 5 s if most statements use a flag, and 9 s for the slowest known shape.

**What it did.** All the flags went, but slowly:

| Flags in each condition | 1 | 5 | 10 | 25 | 100 |
|-|-|-|-|-|-|
| Time | 1.7 s | 4.7 s | 11 s | 41 s | 348 s |

With k = 100 and only 2,500 steps (10,300 statements), it takes 25 s. `flatten` takes 6 ms on the body for k = 25. That body was as slow before statements could move (c8f8fab).

### For the owner to decide
README.md or NOTES.md allows each of these, but a user could be hurt.
- **Should a long body with thousands of flags be quick too?** Take `flag0=false for i { if a { flag0=true break } } if flag0 { throw:e }` 14,000 times, and then `x`. With one flag throughout, `remove_flags` takes 0.05 s. With a new flag each time, as a decompiler might number them, it takes 216 s (5 s for 3,000). Before the last ticket it took 0.04 s, and kept the flags.
- **Should a long, flat body be quick when its single-exit form is deep?** `single_exit` takes 73 s on 33,000 of `while a { if b { return } }` and then `x`. The single-exit form of 50,000 of `if a { return:v } x` is made at once, but then `flatten` takes 50 s on it, and `remove_flags` 46 s. With a million guards, `single_exit` runs out of stack, and panics. Half a million work.
- **Should `remove_flags` take out a flag that only its own flattening frees?** `flag0=false if a { if b { flag0=true } } if not flag0 { throw:e } x` gives `flag0=false if a and b { flag0=true } if not flag0 { throw:e } x`. A second call then gives `if not a or not b { throw:e } x`. Flattening first is no cure, since that can keep a flag too: it turns `flag0=false if a { if flag0 { return } }`, whose flag goes, into `flag0=false if a and flag0 { return }`, whose flag stays.
- **The two open questions in NOTES.md** are as they're described there. The first is likely to be met, since any search with two `flag0=true break` keeps its flag.

### What was tried
All of it used a caller and models that were written for this review, and aren't committed.
- The last ticket's cases, an empty body, the lowest and highest flag numbers, and the package added to a new project with a type that can't be copied.
- Two million random bodies, of up to some 60 pieces and 4 flags. None panicked. A walk of both flow graphs showed that `remove_flags` kept every run, even one that spins without running anything. A fifth of them were checked in that way for the other two rewrites.
- On the same bodies: one that lost all its flags before the last ticket gives just what it gave then, no flag stays that went then, one that keeps all its flags gives what `flatten` gives, and a flag from `single_exit` always goes, flattened or not.
- On 2.5 million small bodies with one flag that jumps alone can't remove, a search of every order of jumps and moves agreed on whether it goes. It gave up on two.
- Some 20 shapes of long body, for time.

## 2027-01-09, at 2c471ac
This one looked where the last didn't: at using the package from another project, and at when `single_exit` adds a flag. No wrong answer was found. There's one new bug, and the one above still stands.

### Bug: a program that calls `single_exit` on its own syntax tree may not be releasable
**Input.** Make a project with `stet new DIR tool`, remove the starter's code, tests and `limits` entry, add the package as README.md says, and put this in src/main.stet. Then run `stet release`.

```stet
import you/exits

type Expr = name(Text) | call(Text, List<Expr>)
data Stmt { line: Int, expr: Expr }

fn main() {
  body: exits.Block<Stmt, Expr> = [
    :branch(:test(:name("a")), [:return_value(Stmt { line: 1, expr: :name("x") })], []),
    :action(Stmt { line: 1, expr: :name("x") }),
  ]
  Console.print("{exits.nesting(exits.single_exit(body))}")
}
```

**The right answer** is a release, which prints 1. SPEC.md asks for a package that other programs import, and README.md says that statements and tests "can be of any type that owns its data". The program has no claim or `must` line of its own.

**What it did.** After some 75 s, nothing was released:

```
deps/you.exits/rewrite/loops.stet:242: not proved: the step on line 255 isn't proved. The search reached its limit …
  This is for `with_loops_retried<Stmt, Expr>`.
release: FAILED: the claim at deps/you.exits/rewrite/loops.stet:242 isn't proved.
```

With `type Expr = name(Text) | number(F64)` for both A and T, it fails at two other claims, rewrite/tidy.stet:39 and 107. Both programs fail in the same way with `--fresh`, and under `stet prove`. `stet build` works, and that build prints 1, so a user only finds out when they prove or ship.

Of 13 pairs of types, 3 failed: those two, and the first with `| number(F64)` added. The other 10 were released, among them Text, Int, u32, flat records and other recursive trees, so a user can't tell beforehand. The 3 are released if the program doesn't call `single_exit`. The package's own `stet release` passes.

### For the owner to decide
- **Should two flags go that each stand in the other's way?** `flag0=false flag1=false while not flag0 and not flag1 { if a { flag0=true } else { if b { flag1=true } } if not flag1 and not flag0 { x } } y` keeps both. If the guard reads them in the header's order, it gives `loop { if a { break } if b { break } x } y`. That follows from the ticket's "one flag at a time", but a user may not guess that the order matters.
- **Should `remove_flags` be as quick as the others on deeply nested loops?** README.md gives 0.2 to 0.7 s for 5,000 levels, and "that kind of time again" for each flag. With `if b { return }` inside 5,000 loops, `single_exit` takes 0.4 to 0.5 s, and removing its one flag takes 11 to 20 s. Few real bodies are that deep.

### What was tried
All of it used a caller and models that were written for this review, and aren't committed.
- README.md's example in a new project, the demo, and 20,000 guards through `single_exit` and `remove_flags` in a development build, in `main` and in tasks.
- Whether a flag is needed, without the project's model. 4.8 million small bodies were grouped by flow graph. Wherever one got a flag and another of its group did without, with nothing moved out of a loop, it was by stretching a loop that has no return, which rule 5 forbids.
- Input built from a known answer. 200,000 single-exit bodies with no flag were rewritten at random, 56,000 of them into forms with returns, and none got a flag. In 112,000 bodies, breaks, continues, throws or returned values were turned into flags, and `remove_flags` took out every one. All of these kept their runs.
- 200,000 bodies of up to 200 pieces, half with flags of their own, through chains of up to five rewrites. The new flag had the lowest free number, didn't depend on flattening first, and always went again. On 40,000 of them, loops were checked to be kept beside a new flag.
- Time, on drawn shapes: 4,000 nested in themselves, and 160,000 repeated in rows. Among the slowest, none grew faster than its size times its depth.
