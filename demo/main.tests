import system { FakeLog, FakeStdout }

test "the sound service is clean, and each bug is traced to one request" {
  var stdout = FakeStdout.new()
  code = with Console = edit stdout, Log = FakeLog.new() { main() }
  expect code == 0
  expect stdout.out.utf8_lossy() == """
    == no bug
    ann: no leak (pairs: 8 same, 0 leaked, 4 discarded, 0 unchanged)
    bo: no leak (pairs: 8 same, 0 leaked, 4 discarded, 0 unchanged)
    == titles_shared
    bo: LEAK at step 1 (pairs: 3 same, 5 leaked, 4 discarded, 0 unchanged)
      hidden change: retitle(0, "merger")
      0. at the start
           both:     count "active" = 2
      1. add(bo, "merger")
           original: reply "added note 2", count "active" = 2
           changed:  error "title_taken", count "active" = 2
    == numbers_shared
    bo: LEAK at step 1 (pairs: 3 same, 5 leaked, 4 discarded, 0 unchanged)
      hidden change: extra_note(ann)
      0. at the start
           both:     count "active" = 2
      1. add(bo, "holiday")
           original: reply "added note 3", count "active" = 2
           changed:  reply "added note 4", count "active" = 2
    == search_counts_all
    bo: LEAK at step 1 (pairs: 3 same, 5 leaked, 4 discarded, 0 unchanged)
      hidden change: retitle(0, "merger")
      0. at the start
           both:     count "active" = 2
      1. search(bo, "merge")
           original: reply "0 found", count "active" = 2
           changed:  reply "1 found", count "active" = 2

    """
}
