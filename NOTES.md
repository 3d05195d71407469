# Notes

## Open questions
There are none.

## Rules that must always hold
They all hold for bodies with throws too.

1. Whatever my tests answer, and whatever the flags hold at the start, the same statements and tests run in the same order, with the same result.
2. None of my statements or tests is ever duplicated.
3. Flattening never increases the deepest nesting, and nor does removing flags.
4. The single-exit form has no early return. `break` and `continue` may stay in it.
5. I only get a flag where a single exit can't be had without one. But no loop is invented, dropped, stretched or fused with another, and no code moves out of one, just to save a flag. So these four keep theirs:
   - Stretching a loop that has no return: `while a { x } if b { y if c { return } } z` could be `loop { if a { x continue } if b { y if c { break } } z break }`.
   - Moving code out of a loop: `for a { loop { x if b { continue } if c { return } break } y }` could be `for a { loop { x if not b { break } } if c { break } y }`.
   - Fusing two loops: `loop { while a { if b { return } } x }` could be `loop { if a { if b { break } } else { x } }`.
   - Dropping a loop that never goes round, such as C's `do { … } while (0)`: `if a { loop { if b { return } break } } x` could be `if not a or not b { x }`.
6. I get at most one new flag, and none from flattening or from removing flags. It's one that my body doesn't use, and it's set before it's read.
7. A header such as `for item in items` stays as it is.
8. Flattening a flattened body changes nothing. That includes a body whose flags were removed.
9. If my body has no unreachable statement, no rewrite's result has one, and the result of removing flags never has. A statement is unreachable if it follows, in its block, a jump, a return, a throw, an endless loop with no break of its own, or a branch of which neither arm can reach its end.
10. If I get a new flag, each of my loops keeps its header, its breaks aren't fused, and what followed it stays outside it. Joining two guards in a row doesn't count as fusing breaks.
11. Removing flags always takes out one that the single-exit form added, even if that form has been flattened since.
12. Removing flags moves nothing of mine into or out of a loop, except a lone throw or returned value that stands where a jump would.
13. A flag that stays keeps its number, its settings and its reads, and gets no jump, and nothing moves for it. If none goes, I get just what flattening gives.
14. A statement only moves for a flag when no more flags can go without that, as the body then stands. So a body whose flags can all go by jumps gets only jumps.
15. Removing flags a second time changes nothing.
16. My program can be released whatever my types are, so long as they own their data. So no `pub` function has a `proved require`.

## Other rules
- Statements that can never run may be dropped.
- If either arm could be the guard, it's the shallower one, then the shorter one, and then the first.
- No exit is added to a branch whose arms each hold at most one simple statement.
- An existing guard changes places with what follows it only if that's strictly shallower.
- Flattening drops a bare `return` at the end of the function and a `continue` at the end of a loop, and turns `result = a` just before the function's end into `return a`. It doesn't remove flags.
- A condition is inverted by De Morgan's laws.
- A test whose arms are both empty is kept, since it still has to run.
- `single_exit` leaves the inside of a statement alone if nothing jumps out of it and nothing in it follows an exit or an endless loop.
- To move what follows a loop into it, `single_exit` makes one break out of the loop's several, which may add a `continue`.
- Guards in a row that only make the same jump are joined with `or` by `single_exit`, with or without a flag.
- If `single_exit` changes a body, the result has no return at all, not even at its end.
- The flag takes the lowest number, from 0, that the body neither reads nor sets, even in statements that can never run.
- If the jumps for either of a flag's values would settle a read, a `return` or a `break` is written sooner than a `continue`, and then those for true sooner than those for false.
- A jump that stands for a flag is written as late as it can be, so arms that meet with the same value share one.
- Empty arms don't make a test's answer ignored, so `if a { flag0=true }` becomes `if a { }`.
- Flags are tried in rising order, round after round. After one has gone by moving a statement, the rounds start again from the lowest.
- For a flag that needs a statement moved, the jumps are written first, and then the statements for true move sooner than those for false. It's also tried with the jumps for true left until last, and then with those for false. Of those three, the first that frees the flag with no move for false is taken, or else the first that frees it.
- Only those three orders are tried, each for the whole body. So a flag that's reused stays if its uses need different ones, as when this is followed by the same with true and false swapped: `flag0=false for i { if a { x flag0=true } else { if b { flag0=true } } if flag0 { break } } if flag0 { throw:e }`.
- A throw or a returned value only moves if every path to it comes through one place. So these two keep their flags:
  - `flag0=false for i { if a { flag0=true break } if b { flag0=true break } } if flag0 { throw:e } x`
  - `flag0=false for i { if a { flag0=true break } } if flag0 or b { throw:e } x`
