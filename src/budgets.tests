test "a search spends its purse before the spare effort, and no more than its limit" {
  var budget = Budget(1_000)
  var purse = budget.hold_back(5)
  expect (budget.spare, purse.held) == (500, 100)

  budget.spend(edit purse, 400, effort => effort -= 60)
  expect (budget.spare, purse.held) == (500, 40)
  budget.spend(edit purse, 400, effort => effort -= 9_000)
  expect budget.spare == 140 and purse.is_empty()
}

test "a goal's share is an eighth of what it could draw on, or its purse, within bounds" {
  (spare, held, share) = each(
    (72_000, 8_000, 10_000),
    (-90_000, 8_000, 8_000),
    (-90_000, 0, 2_000),
    (9_000_000, 0, 250_000),
  )

  expect Budget(spare).share(Purse { held }) == share
}

test "goals pay for joint work only once there's nothing to spare" {
  var budget = Budget(10)
  expect budget.charge_jointly(10, 4) == 0 and budget.charge_jointly(10, 4) == 3
  expect budget.spare == -10
}
