// The plan that's open.
import ../rules/marks { find_marks }
import ../rules/plan { Plan }
import ../rules/sample { sample_plan }

pub var plan = sample_plan()
pub live ports = @plan.voyage.ports
pub live marks = find_marks(@plan)

pub fn port_code(port: Int) -> Text { @ports[port].code }

pub fn change(next: Plan) { @plan = next }
