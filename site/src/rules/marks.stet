// What a container's card says about it, beyond its own particulars.
import ./blocking { blockers, buried }
import ./container { PortIndex, max_ports }
import ./plan { Plan }

pub data Marks { blocks_at: List<PortIndex> = [], buried_at: List<PortIndex> = [] }

// By the containers' codes. One that's never in the way and never buried has no entry.
pub fn find_marks(plan: Plan) -> Map<Text, Marks> {
  var marks = Map<Text, Marks>()
  for stack in plan.stacks {
    for port in 0..max_ports {
      for container in blockers(stack.order, port) {
        marks.get_or_insert(container.code, Marks {}).blocks_at.push(port)
      }

      for container in buried(stack.order, port) {
        marks.get_or_insert(container.code, Marks {}).buried_at.push(port)
      }
    }
  }

  marks
}
