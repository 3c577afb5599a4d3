import system { FakeLog, FakeStdout }

test "the demo prints a loop in SSA form, and then an error" {
  var stdout = FakeStdout.new()
  code = with Console = edit stdout, Log = FakeLog.new() { main() }
  expect code == 0
  expect stdout.out.utf8_lossy() == """
    b0:
      v0 = 100
      v1 = 1
      -> b1
    b1:
      v11 = merge n [b0: v1, b2: v8]
      v4 = v11 < v0
      v5 = branch v4
      -> b2, b3
    b2:
      v8 = v11 + v11
      -> b1
    b3:
      v10 = print v11

    error: total may not have been set

    """
}
