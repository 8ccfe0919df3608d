import ./fixtures { dry, plan_of }

test "a stack is judged by its heaviest leg, even if that's a late one" {
  plan = plan_of([[dry("A", 0, 4, weight: 15.0)], [dry("B", 0, 1), dry("C", 1, 4), dry("D", 3, 4)]])
  expect fullest_stack(plan) == Headroom { stack: 1, spare: 979.0 }
}
