test "a group may go out only once a save that began after it was named has ended" {
  var waiters = Waiters {}
  waiters.begin()
  waiters.hold_group()
  _ = waiters.end()
  expect waiters.is_holding_group()
  waiters.begin()
  expect waiters.is_holding_group()
  _ = waiters.end()
  expect not waiters.is_holding_group()
}
