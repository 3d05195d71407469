# A map of rewrite/
Each rewrite has a folder, and exits.stet calls the file that's listed first under it. A file named x_laws.stet is a part of the module x, in the singular or plural. It holds what only the proofs use, and isn't listed here.

## What a user has to trust
The claims in exits.stet are written in the terms of definitions/. If one of these says the wrong thing, the proofs still pass. So they use nothing of the code that they judge but the types in tree.stet.

| definitions/ | What it defines |
|-|-|
| meaning.stet | What it means to run a tree, and for two trees to behave alike. |
| distinctions.stet | Differences that this meaning has to see, such as that a throw isn't a return. |
| pieces.stet | What counts as a copy, or as a new flag. |
| flatness.stet | When flattening is finished. |
| reachability.stet | Which statements can be reached. |
| measures.stet | Nesting, an early return, and a jump outside any loop. |

## What the rewrites share
| File | What it has |
|-|-|
| tree.stet | The tree's types, and questions about a tree. |
| edits.stet | The small edits that `flatten` and `single_exit` are made of. |
| lemmas/ | Facts that the proofs of several modules use. |

## flatten/
guards.stet is all of it. `remove_flags` calls it too.

## single_exit/
| File | What it does |
|-|-|
| one_exit.stet | Runs the next four in turn. |
| tidy.stet | Merges tests and drops dead code, so that fewer returns need a flag. |
| forecast.stet | Says whether moving code into loops would leave the body with no flag. |
| loops.stet | Moves what follows a loop into it, once breaks.stet has made one break of its several. |
| returns.stet | Takes out the returns, with a flag if it must. |

## remove_flags/
These decide the answer:

| File | What it does |
|-|-|
| flags.stet | Takes out one flag after another, then flattens the body and starts again, until no more go. |
| agenda.stet | Says which flag is tried next, and whether by jumps or by moves. |
| plans.stet | Tries a flag's removal on its outline, and says how it can go. |
| values.stet | Works out which values a flag can have at each place. |
| flows.stet | Has the shapes that those values flow in, which retries/needs.stet uses too. |
| shortcuts.stet | Finds where control goes by nothing but jumps and reads of the flag. |
| jumps.stet, reads.stet, settings.stet | The three edits that take a flag out: write its jumps, replace its reads and drop its settings. |

These are the forms that the body is kept in:

| File | What it has |
|-|-|
| numbering.stet | Numbers in place of the user's statements, which can't be copied. |
| nodes.stet, clauses.stet | Blocks and conditions, indexed by the sets of flag_sets.stet so that the work for one flag can step over the rest. |
| passages.stet | How control gets through the statements that are stepped over. |
| outlines.stet | A short stand-in for the body, with just one flag. |

All of retries/ only saves time, when a flag that has failed is tried again. Start at retries/retries.stet.
