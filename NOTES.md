# Notes
Bodies are in the notation that README.md explains.

## Rules that must always hold
1. Whatever my tests answer, and whatever the flags hold at the start, the same statements and tests run in the same order, with the same result.
2. None of my statements or tests is ever duplicated.
3. Flattening never increases the deepest nesting, and nor does removing flags.
4. The single-exit form has no early return. `break` and `continue` may stay in it.
5. I only get a flag where a single exit can't be had without one. But no loop is invented, dropped, stretched or fused with another, and no code moves out of one, just to save a flag. So these four keep theirs:
   - Stretching a loop that has no return: `while a { x } if b { y if c { return } } z` could be `loop { if a { x continue } if b { y if c { break } } z break }`.
   - Moving code out of a loop: `for a { loop { x if b { continue } if c { return } break } y }` could be `for a { loop { x if not b { break } } if c { break } y }`.
   - Fusing two loops: `loop { while a { if b { return } } x }` could be `loop { if a { if b { break } } else { x } }`.
   - Dropping a loop that never goes round, such as C's `do { … } while (0)`: `if a { loop { if b { return } break } } x` could be `if not a or not b { x }`.
6. I get at most one new flag, and none from flattening or from removing flags. It has the lowest number, from 0, that my body neither reads nor sets, even in statements that can never run, and it's set before it's read. Removing flags always takes it out again, even if the body has been flattened since.
7. A header such as `for item in items` stays as it is. If I get a new flag, so does every loop's header, no loop's breaks are fused, and what followed a loop stays outside it. Joining two guards in a row doesn't count as fusing breaks.
8. Flattening a flattened body changes nothing. Nor does flattening a body whose flags were removed, or removing its flags again.
9. If my body has no unreachable statement, no rewrite's result has one, and the result of removing flags never has. README.md says which statements are unreachable.
10. Removing flags moves nothing of mine into or out of a loop, except a lone throw or returned value that stands where a jump would. A statement only moves for a flag when no more flags can go without that, as the body then stands. So a body whose flags can all go by jumps gets only jumps.
11. A flag that stays keeps its number, its settings and its reads, and gets no jump, and nothing moves for it. If none goes, I get just what flattening gives.
12. My program can be released whatever my types are, so long as they own their data. So no `pub` function has a `proved require`.

## Other rules
A condition is inverted by De Morgan's laws, and inverting a `not` takes off just that one.

A test whose arms are both empty is kept, since it still has to run. Its answer doesn't count as ignored, so removing the flag from `if a { flag0=true }` gives `if a { }`.

### Flattening
- If either arm could be the guard, it's the shallower one, then the shorter one, and then the first. A guard that's already there changes places with what follows it only if that's strictly shallower.
- No exit is added to a branch whose arms each hold at most one simple statement.
- A bare `return` at the end of the function is dropped, and so is a `continue` at the end of a loop. `result:v` just before the function's end becomes `return:v`.

### The single-exit form
- If a body is changed at all, the result has no return, not even at its end.
- The inside of a statement is left alone if nothing jumps out of it and nothing in it follows an exit or an endless loop.
- When what follows a loop moves into it, one break is made out of the loop's several, which may add a `continue`.
- Guards in a row that only make the same jump are joined with `or`, with or without a flag.

### Removing flags
- Flags are tried in rising order, round after round. After one has gone by moving a statement, the rounds start again from the lowest.
- A jump is written as late as it can be, so arms that meet with the same value share one. If the jumps for either of a flag's values would settle a read, a `return` or a `break` is written sooner than a `continue`, and then those for true sooner than those for false.
- For a flag that needs a statement moved, three orders are tried, each for the whole body. In the first, the jumps are written, and then the statements for true move sooner than those for false. The second leaves the jumps for true until last, and the third those for false. The first that frees the flag with no move for false is taken, or else the first that frees it. So a flag that's reused stays if its uses need different orders, as when this is followed by the same with true and false swapped: `flag0=false for i { if a { x flag0=true } else { if b { flag0=true } } if flag0 { break } } if flag0 { throw:e }`.
