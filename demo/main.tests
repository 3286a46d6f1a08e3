test "the canteen learns to serve pizza every fourth day" {
  var planner = Planner()
  for dish in menu { planner.add_option(dish.name, dish.min_rest, full_rest) }
  expect serve_lunches(edit planner) > 6.8

  // One more turn than the cycle, so the first dish comes round again.
  rotation = planner.plan("canteen").rotation
  expect rotation[..4].count(choice => choice == :use("pizza")) == 1 and rotation[4] == rotation[0]
  expect not rotation.has(:use("liver"))
}
