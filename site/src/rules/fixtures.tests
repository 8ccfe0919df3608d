// Short ways to write the values that the rules' tests need.
import random
import ./balance { balance_of }
import ./container { Container, PortIndex, Tonnes, Weight, total_weight }
import ./plan { Plan, Port, Spot, Voyage }
import ./rerouting { RouteRow }
import ./stack { Limit, Rating, Stack, Tiers, aboard }

pub const roomy = Rating { limit: 999.0, tiers: 8, sockets: 8 }
pub const unpowered = Rating { limit: 150.0, tiers: 5, sockets: 0 }

pub fn dry(code: Str, from: PortIndex, to: PortIndex, weight: Weight = 10.0) -> Container {
  Container { code, weight, from, to }
}

pub fn reefer(code: Str, from: PortIndex, to: PortIndex) -> Container {
  Container { ..dry(code, from, to), is_reefer: true }
}

pub fn codes(containers: [Container]) -> Text {
  containers.map(container => "{container.code}").join(" ")
}

// Generated cargo is drawn from few ports, so that its containers often meet.
pub type FewPorts = Int where 0 <= it <= 4
pub type WholeTonnes = Int where 1 <= it <= 30
pub data Booking { ends: (FewPorts, FewPorts), tonnes: WholeTonnes, is_reefer: Bool }

pub fn cargo_from(prefix: Str, bookings: [Booking]) -> List<Container> {
  var cargo = List<Container>()
  for number, booking in bookings {
    (a, b) = booking.ends
    if a == b { continue }
    box = dry("{prefix}{number}", min(a, b), max(a, b), weight: Tonnes.units(booking.tonnes * 10))
    cargo.push(Container { ..box, is_reefer: booking.is_reefer })
  }

  cargo
}

pub fn voyage() -> Voyage {
  ports =
    ["A", "B", "C", "D", "E"].map(letter => Port { code: letter.repeat(3), name: "Port {letter}" })
  Voyage { name: "Test", ports, tolerance: 20.0 }
}

// Five ports with 20 t allowed, and stacks that each have this rating.
pub fn rated_plan(orders: [List<Container>], rating: Rating, quay: List<Container> = []) -> Plan {
  Plan(voyage(), orders.map(order => Stack(rating, order)), quay)
}

// The same, with stacks that take almost anything.
pub fn roomy_plan(orders: [List<Container>], quay: List<Container> = []) -> Plan {
  rated_plan(orders, roomy, quay: quay)
}

pub fn short_voyage(tolerance: Limit = 30.0) -> Voyage {
  ports: List<Port> = [
    Port { code: "HAM", name: "Hamburg" },
    Port { code: "RTM", name: "Rotterdam" },
    Port { code: "LEH", name: "Le Havre" },
  ]

  Voyage { name: "Test", ports, tolerance }
}

// Three ports with 30 t allowed, and stacks that take 150 t in five tiers but no reefer.
pub fn short_unpowered_plan(orders: [List<Container>], tolerance: Limit = 30.0) -> Plan {
  Plan(short_voyage(tolerance), orders.map(order => Stack(unpowered, order)), [])
}

// One stack, on a voyage to Bilbao that has sailed from Hamburg.
pub fn left_hamburg(order: [Container], rating: Rating = unpowered) -> Plan {
  ports = short_voyage().ports + [Port { code: "BIO", name: "Bilbao" }]
  Plan(Voyage { ..short_voyage(), ports, closed_calls: 1 }, [Stack(rating, order)], [])
}

// The same plan with its first calls closed, less the cargo that would be left behind.
pub fn under_way(plan: Plan, closed_calls: Int) -> Plan {
  voyage = Voyage { ..plan.voyage, closed_calls: PortIndex(closed_calls) }
  Plan(voyage, plan.stacks, plan.quay.filter(it => it.from >= closed_calls))
}

// The route as its dialog opens with it.
pub fn route_rows(plan: Plan) -> List<RouteRow> {
  plan.voyage.ports.map(port => RouteRow { port, was: port.code })
}

// Such as "A B | C | quay: D".
pub fn layout(plan: Plan) -> Text {
  parts = plan.stacks.map(stack => codes(stack.order))
  parts.join(" | ") + if plan.quay.is_empty() { "" } else { " | quay: {codes(plan.quay)}" }
}

// Deals the cargo out to three tight stacks, and leaves on the quay whatever they refuse.
pub fn dealt_plan(bookings: [Booking]) -> Plan {
  cargo = cargo_from("C", bookings[..min(bookings.size, 16)])
  var plan = rated_plan([[], [], []], Rating { limit: 60.0, tiers: 4, sockets: 2 }, quay: cargo)
  for waiting in reverse 0..cargo.size {
    plan = plan.stowed_at(waiting, Spot { stack: waiting % 3, at: 0 }) catch _ { continue }
  }

  plan
}

// Each stack is within two tiers of full on every leg, and every leg is within 30 t of level.
pub fn well_filled(
  seed: Size,
  stack_count: Size,
  tiers: Tiers,
  calls: Size,
  tolerance: Limit = 30.0,
) -> Plan {
  var rng = random.new(seed), orders = List.filled(stack_count, List<Container>()), leg = 0
  while leg < calls - 1 {
    var loaded = copy orders
    for stack, edit order in loaded {
      for tier in aboard(order, leg).size..tiers - rng.below(3) {
        to = leg + 1 + rng.below(calls - 1 - leg)
        weight = Tonnes.units(40 + rng.below(261))
        order.push(dry("C{leg}{stack}{tier}", PortIndex(leg), PortIndex(to), weight: weight))
      }
    }

    weights = loaded.map(order => total_weight(aboard(order, leg)))
    if balance_of(weights, 30.0).is_within_tolerance() { (orders, leg) = (loaded, leg + 1) }
  }

  ports = List.filled_by(calls, at => Port { code: "P{at + 1}", name: "Port {at + 1}" })
  stacks = orders.map(order => Stack(Rating { ..roomy, tiers }, order))
  Plan(Voyage { name: "Test", ports, tolerance }, stacks, [])
}
