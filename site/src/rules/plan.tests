import ./fixtures {
  Booking, dealt_plan, dry, layout, rated_plan, reefer, roomy, roomy_plan, under_way,
}
import ./stack { Breach, Rating }

fn spot(stack: Size, at: Size) -> Spot { Spot { stack, at } }

test "containers move and swap, within a stack and between stacks" {
  plan = roomy_plan([[dry("A", 0, 1), dry("B", 0, 2)], [dry("C", 0, 3)]], quay: [dry("D", 1, 2)])
  expect layout(plan.moved(spot(0, 0), spot(1, 1))) == "B | C A | quay: D"
  expect layout(plan.moved(spot(0, 0), spot(0, 1))) == "B A | C | quay: D"
  expect layout(plan.swapped(spot(0, 0), spot(1, 0))) == "C B | A | quay: D"
  expect layout(plan.swapped(spot(0, 0), spot(0, 1))) == "B A | C | quay: D"
  expect layout(plan.unstowed(spot(0, 0))) == "B | C | quay: D A"
  expect layout(plan.stowed_at(0, spot(1, 0))) == "A B | D C"
}

test "a swap is refused if either stack would break a limit" {
  rating = Rating { ..roomy, sockets: 1 }
  plan = rated_plan([[reefer("R", 0, 1)], [dry("A", 0, 1), dry("B", 0, 1)]], rating)
  expect plan.swapped(spot(0, 0), spot(1, 1)) fails Breach { .. }
  expect plan.swapped(spot(1, 1), spot(0, 0)) fails Breach { .. }
}

test "a shipped container can't be moved or swapped, but later cargo can go beneath it" {
  (shipped, later) = (dry("A", 0, 2), dry("B", 1, 2))
  plan = under_way(roomy_plan([[shipped, later], []]), 1)
  expect plan.moved(spot(0, 0), spot(1, 0)) fails Shipped { container: shipped }
  expect plan.swapped(spot(0, 0), spot(0, 1)) fails Shipped { container: shipped }
  expect plan.swapped(spot(0, 1), spot(0, 0)) fails Shipped { container: shipped }
  expect layout(plan.moved(spot(0, 1), spot(0, 0))) == "B A | "
}

test "a plan can't repeat a container, or send one past its last port" {
  expect roomy_plan([[dry("A", 0, 1)]], quay: [dry("A", 1, 2)]) fails Flaw.repeated_container("A")
  expect roomy_plan([[dry("A", 0, 5)]]) fails Flaw.beyond_route("A")
}

test "any container can be taken back to the quay" (bookings: List<Booking>) {
  plan = dealt_plan(bookings)
  for container in plan.cargo() {
    found = plan.spot_of(container.code) else continue
    expect plan.unstowed(found).quay.last() == container
  }
}
