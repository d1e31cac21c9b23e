test "bins and hidden folders are left out at any depth, in any case" {
  bin = each(".recycle", ".x", "#recycle", "#Snapshot", "@Recycle", "$RECYCLE.BIN", "$recycle.bin")
  expect Scope.usual().leaves_out("{each("", "a/b/")}{bin}/{each("", "c/")}Plan.xlsx")
}

test "an ordinary folder isn't left out, and nor is a file for its own name" {
  path = each("Plan.xlsx", "#recycled/a", "recycle/a", "v1.2/a", "~a/b", "a/.~lock.b#", "#recycle")
  expect not Scope.usual().leaves_out(path)
}
