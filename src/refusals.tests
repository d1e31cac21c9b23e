test "a left-out path is found wherever a refusal lists it, and whatever the others are called" {
  other = each("a/Plan.ods", "#1 or 2/Plan.ods", "Q1: sales/Plan.ods")
  var paths: List<Text> = [other, other]
  expect not may_name_left_out(unclear(paths), Scope.usual())
  paths.insert(each(0..3), each(".recycle/Plan.ods", "this or that/#recycle/Plan.ods"))
  expect may_name_left_out(unclear(paths), Scope.usual())
}
