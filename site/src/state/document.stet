// The plan that's open.
import ../rules/sample { sample_plan }

pub var plan = sample_plan()
pub live ports = @plan.voyage.ports

pub fn port_code(port: Int) -> Text { @ports[port].code }
