import system { FakeLog, FakeStdout }

test "the demo prints two loops in SSA form and with slots, and then an error" {
  var stdout = FakeStdout.new()
  code = with Console = edit stdout, Log = FakeLog.new() { main() }
  expect code == 0
  expect stdout.out.utf8_lossy() == """
    In SSA form:
    b0:
      v0 = 100
      v1 = 1
      -> b1
    b1:
      v11 = merge n [b0: v1, b2: v8]
      v4 = v11 < v0
      v5 = branch v4
      -> b2, b3
    b2:
      v8 = v11 + v11
      -> b1
    b3:
      v10 = print v11

    With 5 slots:
    b0:
      v0 = 100
      v1 = 1
      -> b1
    b1:
      v2 = v1 < v0
      v3 = branch v2
      -> b2, b3
    b2:
      v1 = v1 + v1
      -> b1
    b3:
      v4 = print v1

    In SSA form:
    b0:
      v0 = 1
      v1 = 2
      -> b1
    b1:
      v9 = merge a [b0: v0, b2: v10]
      v10 = merge b [b0: v1, b2: v9]
      v4 = v9 < v10
      v5 = branch v4
      -> b2, b3
    b2:
      -> b1
    b3:

    With 5 slots:
    b0:
      v0 = 1
      v1 = 2
      -> b1
    b1:
      v2 = v0 < v1
      v3 = branch v2
      -> b2, b3
    b2:
      v4 = copy v0
      v0 = copy v1
      v1 = copy v4
      -> b1
    b3:

    error: total may not have been set

    """
}
