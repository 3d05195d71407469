// Differences that the meaning of a tree has to see. If it were ever blurred, the package's other
// claims would stay true and say less, but one of these would fail.

part of meaning

pub proof fn a_for_loop_is_not_a_while_loop(items: Int) {
  claim not behaves_alike<Int, Int>(
    [:repeat(:over(items), [])],
    [:repeat(:as_long_as(:test(items)), [])],
  )
}

pub proof fn a_for_loop_starts_once_and_then_advances(items: Int) {
  claim trace<Int, Int>([:repeat(:over(items), [])], [true, false], 2, []).0
    is [:started(_), :advanced(_), :advanced(_)]
}

// A flag that's read before it's set might be true.
pub proof fn a_flag_does_not_start_out_false(flag: Flag, action: Int) {
  claim not behaves_alike<Int, Int>([:branch(:flag(flag), [:action(action)], [])], [])

  prove trace<Int, Int>([:branch(:flag(flag), [:action(action)], [])], [], 0, [flag]).0.size == 1
}

pub proof fn a_throw_is_not_a_return(action: Int) {
  claim not behaves_alike<Int, Int>([:throw(action)], [:action(action), :jump(:exit_function)])
}

pub proof fn nothing_catches_a_throw(action: Int, later: Int) {
  claim trace<Int, Int>([:repeat(:forever, [:throw(action)]), :action(later)], [], 2, [])
    is ([:ran(_)], :thrown)
}

// Only a run that's cut off may be overtaken, and even then nothing of it may be lost.
pub proof fn keeping_up_adds_nothing_to_a_run_that_ends(action: Int) {
  claim not keeps_up_with<Int, Int>([:action(action)], [])

  prove trace<Int, Int>([:action(action)], [], 1, []).0.size == 1
}

pub proof fn keeping_up_loses_nothing_of_an_endless_run(action: Int) {
  claim not keeps_up_with<Int, Int>([:repeat(:forever, [])], [:repeat(:forever, [:action(action)])])

  prove trace<Int, Int>([:repeat(:forever, [:action(action)])], [], 1, []).0.size == 1
}
