test "a joint follows six edits that miss it, and then moves for one in every 32" {
  var plan = plan_for_joint(each(min_credit, 0, max_credit), :second), moves = List<Int>()
  expect not plan.moves_joint
  for miss in 1..=80 {
    plan = plan_for_joint(plan.credit, :first)
    if plan.moves_joint { moves.push(miss) }
  }

  expect moves == [1, 2, 3, 4, 5, 6, 38, 70]
}
