# exits
Rewrites a function's statements between nested conditions and flat guard clauses.
