import ./samples { position_at, run_at }

test "the safe position follows the confirmations" {
  var backlog = Backlog {}
  expect backlog.safe_position() is none
  for offset in [0, 10, 20] {
    backlog.advance(position_at(offset))
    backlog.add(run_at(offset, "entry"))
  }

  backlog.advance(position_at(30))
  expect backlog.safe_position() == position_at(0)
  backlog.confirm(2)
  expect backlog.safe_position() == position_at(20)
  backlog.confirm(1)
  expect backlog.safe_position() == position_at(30)
}
