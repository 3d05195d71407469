// The three rewrites, from and to the notation in notation.tests.

import exits
import ./notation { parse, show }

pub fn flat(text: Text) -> Text { show(exits.flatten(parse(text))) }

pub fn single(text: Text) -> Text { show(exits.single_exit(parse(text))) }

pub fn removed(text: Text) -> Text { show(exits.remove_flags(parse(text))) }
