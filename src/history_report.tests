import ./helpers { replayed }
import ./history { histories }

test "a history shows each stretch, and what became of each compilation" {
  run = replayed("""
    0 compile 1 f; 0 inline 1 x g; 0 assume x a; 1000 install 1; 3000 invalidate a
    3000 compile 2 f; 3200 discard 2 full; 3500 install 2
    4000 compile 3 f; 4250 retire 3
    5000 compile 4 f; 6000 install 4
    7000 compile 5 f; 9000 end
    """)
  expect render(histories(run)[0], run) == """
    History of f
      from ms  to ms  length ms  speed
        0.000  1.000      1.000  slow
        1.000  3.000      2.000  fast
        3.000  6.000      3.000  slow
        6.000  9.000      3.000  fast

      id  line  started ms  compiling ms  ended ms  fate
      1      1       0.000         1.000     3.000  broken assumption: a (in its copy of g)
      2      6       3.000         0.500     3.200  stated reason: full
      3      9       4.000         0.250     4.250  retired
      4     11       5.000         1.000         -  live
      5     13       7.000         2.000         -  still compiling

    """
}

test "a very long id is shown in full, and doesn't widen the other rows" {
  long_id = "x".repeat(1000)
  run = replayed("0 compile 1 f; 0 compile {long_id} f; 0 compile 333 f")
  expect render(histories(run)[0], run).ends_with("""

      id   line  started ms  compiling ms  ended ms  fate
      1       1       0.000         0.000         -  still compiling
      {long_id}  2  0.000  0.000  -  still compiling
      333     3       0.000         0.000         -  still compiling

    """)
}
