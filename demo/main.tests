import system { FakeLog, FakeStdout }

test "both islands are measured" {
  var stdout = FakeStdout.new()
  code = with Console = edit stdout, Log = FakeLog.new() { main() }
  expect code == 0
  expect stdout.out.utf8_lossy().trim_end() == """
    An island of 7 towns
      diameter 58 km, along Ash, Birch, Cedar, Dale, Elm
      rim: Ash, Elm
      center: Dale (radius 30 km)
      median: Birch (90 km in all)
    An island of 2 towns
      diameter 8 km, along Holm, Ivy
      rim: Holm, Ivy
      center: Holm, Ivy (radius 8 km)
      median: Holm, Ivy (8 km in all)
    Search 1: the first radius is 30 to 58 km
    Search 2: the first radius is 30 to 58 km
    Search 3: the first radius is 30 km
    """
}
