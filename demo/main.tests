import system { FakeLog, FakeStdout }

test "the empty steps go, apart from the one with a comment" {
  var stdout = FakeStdout.new()
  code = with Console = edit stdout, Log = FakeLog.new() { main() }
  printed = stdout.out.utf8_lossy()
  expect code == 0
  expect printed.contains("refused, as deleting node n4 would leave edge e5 dangling")
  expect printed.contains("match 0 can't follow [1]: node n2 would be deleted")
  expect printed.contains("Finished after 2 steps:\nn0: order\nn3: pack\nn4: empty\nn5: ship\n")
  expect printed.ends_with("e7: n0 -next-> n3\n\nUndoing those restores the diagram: true\n")
}
