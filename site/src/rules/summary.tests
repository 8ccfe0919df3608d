import ./fixtures { Booking, dealt_plan, dry, roomy_plan }

test "a stack is judged by its heaviest leg, even if that's a late one" {
  plan =
    roomy_plan([[dry("A", 0, 4, weight: 15.0)], [dry("B", 0, 1), dry("C", 1, 4), dry("D", 3, 4)]])
  expect fullest_stack(plan) == Headroom { stack: 1, spare: 979.0 }
}

test "a stack's peak is the most that it weighs on any leg" (bookings: List<Booking>) {
  for stack in dealt_plan(bookings).stacks {
    expect [0, 1, 2, 3].map(leg => total_weight(stack.pile(leg))).max() == peak_weight(stack)
  }
}
