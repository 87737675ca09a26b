import system { FakeLog, FakeStdout }

test "the racks set the pace until there are four, and then the oven does" {
  var stdout = FakeStdout.new()
  code = with Console = edit stdout, Log = FakeLog.new() { main() }
  expect code == 0
  expect stdout.out.utf8_lossy() == """
    0 racks: deadlock among load, spray, bake, unload
    1 rack: one every 23 minutes, set by load, spray, bake, unload
    2 racks: one every 23/2 minutes, set by load, spray, bake, unload
    3 racks: one every 23/3 minutes, set by load, spray, bake, unload
    4 racks: one every 13/2 minutes, set by bake
      load starts at 0, then at 13/2
      spray starts at 3, then at 19/2
      bake starts at 8, then at 29/2
      unload starts at 21, then at 55/2
      unload -> load has 3 to spare
      spray -> spray has 3/2 to spare

    """
}
