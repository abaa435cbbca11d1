import system { FakeLog, FakeStdout }

test "the jobs fit in the suggested order, but aren't called safe" {
  var stdout = FakeStdout.new()
  code = with Console = edit stdout, Log = FakeLog.new() { main() }
  expect code == 0
  expect stdout.out.utf8_lossy().trim_end() == """
    A billion requests: 2 to 40 MB, safe in 1000
    The same with a leak: 2 to 1000000039 MB, not safe in 1000
    Three jobs at once: 800 to 2100 MB, not safe in 1000
    This order has the lowest peak:
      unpack the photos       800 MB
      keep only thumbnails    100 MB
      load the orders         700 MB
      keep only their totals  150 MB
      draw the report         450 MB
      send it                 100 MB
      load the catalog        600 MB
      index it                800 MB
      drop the catalog        300 MB
    """
}
