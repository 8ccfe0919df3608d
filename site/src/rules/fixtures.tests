// Short ways to write the values that the rules' tests need.
import ./container { Container, PortIndex, Weight }
import ./stack { Rating }

pub const roomy = Rating { limit: 999.0, tiers: 8, sockets: 8 }

pub fn dry(code: Str, from: PortIndex, to: PortIndex, weight: Weight = 10.0) -> Container {
  Container { code, weight, from, to }
}

pub fn reefer(code: Str, from: PortIndex, to: PortIndex) -> Container {
  Container { ..dry(code, from, to), is_reefer: true }
}

pub fn codes(containers: [Container]) -> Text {
  containers.map(container => "{container.code}").join(" ")
}
