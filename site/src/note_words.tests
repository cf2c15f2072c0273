expect wording(:opposite(:b, :d)) == "D lifts just the frames that B leaves down."
expect wording(:overlap(:c, :a, :b)) == "B lifts just the frames that both C and A lift."
expect hint(:difference(:a, :b, :c)) == "Weave A, then B. The threads that rise just once are C’s."

expect hint(:apart(:a, :c, :e))
  == "Weave A + C, then C + E. A thread that rises both times is C’s, only the first time A’s, and only the second time E’s."

expect wording(:difference(:a, :c, :e))
  == "E lifts just the frames that A or C lifts, but not both."

expect wording(:apart(:a, :c, :e)) == "No frame is lifted by more than one of A, C and E."

expect wording(:shared_out(:a, :b, :d, :f))
  == "Every frame is lifted by exactly one of A, B, D and F."

expect hint(:opposite(:b, :d)) == "Weave B. The threads that stay down are D’s."
expect hint(:overlap(:a, :b, :c)) == "Weave A, then B. The threads that rise both times are C’s."

expect hint(:shared_out(:a, :b, :d, :f))
  .ends_with("is B’s, only the first time A’s, only the second time D’s, and neither time F’s.")

test robe_hint {
  :opposite(:b, :d)           => "Look for two of the robe’s rows in which each thread is up exactly once. They could be B’s and D’s, either way round."
  :overlap(:c, :a, :b)        => "Look for a row of the robe that has just the threads that two others share. It could be B’s, and they could be C’s and A’s, either way round."
  :difference(:a, :c, :e)     => "Look for three of the robe’s rows in which each thread is up twice or not at all. They could be A’s, C’s and E’s, in any order."
  :apart(:a, :c, :e)          => "Look for three of the robe’s rows in which no thread is up more than once. They could be A’s, C’s and E’s, in any order."
  :shared_out(:a, :b, :d, :f) => "Look for four of the robe’s rows in which each thread is up exactly once. They could be A’s, B’s, D’s and F’s, in any order."
}
