# Notes

## Open questions
- **May the single-exit form use `break`?** The spec forbids only early returns, so `break` and `continue` stay, and a return inside a loop becomes a `break`. A target with no `break` would need a further rewrite.
- **When is a flag avoidable?** Wrapping the whole body in a loop that runs once would avoid nearly every flag, but the spec asks for a flag where statements would be duplicated. So no loop is ever invented.
- **May statements that can never run be dropped?** The spec doesn't say. Those after an exit are dropped, since the single-exit form has no place for them.

## Rules that must always hold
1. Whatever my tests answer, the same statements and tests run in the same order.
2. None of my statements or tests is ever duplicated.
3. Flattening never increases the deepest nesting.
4. The single-exit form has no early return.
5. I only get a flag where a single exit can't be had without one.
