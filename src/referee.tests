fn verdict(goal: Goal, delivered: [Parcel]) -> Fault? {
  judge(Terms { goal, parcels: 3 }, delivered)
}

test "every goal wants every parcel" {
  goal = each(Goal.all)
  expect verdict(goal, [1, 2, 3]) is none
  expect verdict(goal, [1, 2]) == :missing(3)
  expect verdict(goal, []) == :missing(1)
}

test "only a goal with an order minds the order" {
  expect verdict(:exactly_once_in_order, [1, 3, 2]) == :out_of_order(3)
  expect verdict(each(Goal.exactly_once, Goal.at_least_once), [1, 3, 2]) is none
}

test "only at_least_once forgives a repeat" {
  strict = each(Goal.exactly_once, Goal.exactly_once_in_order)
  expect verdict(strict, [1, 2, 3, 2]) == :twice(2)
  expect verdict(strict, [1, 1]) == :twice(1)
  expect verdict(:at_least_once, [1, 2, 3, 2]) is none
  expect verdict(:at_least_once, [1, 1, 3]) == :missing(2)
}

test "a forgiven repeat or overtaking isn't blamed for a missing parcel" {
  expect verdict(:at_least_once, [2, 2, 1]) == :missing(3)
  expect verdict(:exactly_once, [2, 1]) == :missing(3)
}
