// Short ways to write the values that the rules' tests need.
import ./container { Container, PortIndex, Tonnes, Weight }
import ./stack { Rating }

pub const roomy = Rating { limit: 999.0, tiers: 8, sockets: 8 }

pub fn dry(code: Str, from: PortIndex, to: PortIndex, weight: Weight = 10.0) -> Container {
  Container { code, weight, from, to }
}

pub fn reefer(code: Str, from: PortIndex, to: PortIndex) -> Container {
  Container { ..dry(code, from, to), is_reefer: true }
}

pub fn codes(containers: [Container]) -> Text {
  containers.map(container => "{container.code}").join(" ")
}

// Generated cargo is drawn from few ports, so that its containers often meet.
pub type FewPorts = Int where 0 <= it <= 4
pub type WholeTonnes = Int where 1 <= it <= 30
pub data Booking { ends: (FewPorts, FewPorts), tonnes: WholeTonnes, is_reefer: Bool }

pub fn cargo_from(prefix: Str, bookings: [Booking]) -> List<Container> {
  var cargo = List<Container>()
  for number, booking in bookings {
    (a, b) = booking.ends
    if a == b { continue }
    box = dry("{prefix}{number}", min(a, b), max(a, b), weight: Tonnes.units(booking.tonnes * 10))
    cargo.push(Container { ..box, is_reefer: booking.is_reefer })
  }

  cargo
}
