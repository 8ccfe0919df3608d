import ./fixtures {
  Booking, FewPorts, dealt_plan, dry, layout, rated_plan, roomy, roomy_plan, route_rows, under_way,
}
import ./plan { Flaw }
import ./stack { Rating }

// A route that calls at these of the plan's ports.
fn rows_at(plan: Plan, ports: [Int]) -> List<RouteRow> { ports.map(at => route_rows(plan)[at]) }

test "saving the route as it is changes nothing" (bookings: List<Booking>) {
  plan = dealt_plan(bookings)
  expect with_route(plan, plan.voyage.name, route_rows(plan)).plan == plan
}

test "a route is refused only if it strands a container" (
  bookings: List<Booking>,
  moved: FewPorts,
  position: FewPorts?,
) {
  plan = dealt_plan(bookings)
  var route: List<Int> = [0, 1, 2, 3, 4]
  _ = route.remove(moved)
  if position is some(at) { route.insert(at, moved) }

  if plan.cargo().all(it => route.find(it.from) is some(at) and route[at..].has(it.to)) {
    expect with_route(plan, "", rows_at(plan, route)) succeeds
  } else {
    expect with_route(plan, "", rows_at(plan, route)) fails Stranded { .. }
  }
}

test "containers that a new order of calls puts aboard together still keep the limit" {
  plan = rated_plan([[dry("A", 0, 1), dry("B", 2, 3)]], Rating { ..roomy, limit: 15.0 })
  expect layout(with_route(plan, "", rows_at(plan, [0, 2, 1, 3])).plan) == "A | quay: B"
}

type Letter = Int where 0 <= it <= 6

fn trip_of(plan: Plan, code: Str) -> List<Text> {
  container = plan.container(code) else panic("no container is lost")
  [plan.voyage.ports[container.from].code, plan.voyage.ports[container.to].code]
}

test "however the rows are retyped, cargo keeps a code that's still on the route" (
  bookings: List<Booking>,
  retyped: [(FewPorts, Letter); 2],
) {
  plan = dealt_plan(bookings)
  var rows = route_rows(plan)
  for (row, letter) in retyped {
    rows[row].port.code = "ABCDEFG"[letter..letter + 1].repeat(3)
  }

  after = with_route(plan, "", rows).plan catch _ { copy plan }
  for container in plan.cargo() {
    for end, code in trip_of(plan, container.code) {
      is_on_route = after.voyage.ports.any(port => port.code == code)
      expect (trip_of(after, container.code)[end] == code) == is_on_route
    }
  }
}

test "any ports can be removed and added again" (bookings: List<Booking>, again: List<FewPorts>) {
  plan = dealt_plan(bookings)
  var rows = route_rows(plan)
  for row in again { rows[row].was = none }

  expect with_route(plan, plan.voyage.name, rows).plan == plan
}

test "ports that have no cargo can trade their codes" {
  plan = roomy_plan([[dry("A", 0, 4)]])
  var rows = route_rows(plan)
  (rows[1].port, rows[2].port) = (plan.voyage.ports[2], plan.voyage.ports[1])
  expect with_route(plan, "", rows) succeeds
}

test "closed calls stay first and in order, and one call stays open" {
  plan = under_way(roomy_plan([[]]), 2)
  expect with_route(plan, "", rows_at(plan, [0, 1, 4, 2])) succeeds
  expect with_route(plan, "", rows_at(plan, [1, 0, 2])) fails Displaced { call: 0 }
  expect with_route(plan, "", rows_at(plan, [0, 2, 1])) fails Displaced { call: 1 }
  expect with_route(plan, "", rows_at(plan, [0, 2, 3])) fails Displaced { call: 1 }
  expect with_route(plan, "", rows_at(plan, [0, 1])) fails Flaw.no_open_call
}

test "a new call can't get in front of a closed one by taking its code" {
  plan = under_way(roomy_plan([[]]), 1)
  var rows = rows_at(plan, [0, 0, 1])
  rows[0].was = none
  rows[1].port.code = "NEW"
  expect with_route(plan, "", rows) fails Displaced { call: 0 }
}
