// What a container's card says about it, beyond its own particulars.
import ./blocking { is_blocking, is_buried }
import ./container { Container, PortIndex, max_ports }
import ./plan { Plan, codes_differ }

pub data Marks { blocks_at: List<PortIndex> = [], buried_at: List<PortIndex> = [] }

// They name each port where the container blocks or is buried, once and in order, and no other.
spec fn are_right(marks: Marks, order: [Container], at: Int) -> Bool {
  marks.blocks_at == range_list(0, max_ports).filter(port => is_blocking(order, at, port))
    and marks.buried_at == range_list(0, max_ports).filter(port => is_buried(order, at, port))
}

spec fn is_marked(marks: Map<Text, Marks>, order: [Container], at: Int) -> Bool {
  0 <= at < order.size and are_right(marks.get(order[at].code) else Marks {}, order, at)
}

// By the containers' codes. One that's never in the way and never buried has no entry.
pub fn find_marks(plan: Plan) -> Map<Text, Marks> {
  claim every stack in plan.stacks {
    every at in 0..stack.order.size { is_marked(result, stack.order, at) }
  }

  claim every container in plan.quay { not result.has(container.code) }

  var marks = Map<Text, Marks>()
  for number, stack in plan.stacks {
    for at, container in stack.order {
      invariant is_marked_up_to(marks, plan, number, at)

      proof codes_differ(plan, number, at)
      found = marks_of(stack.order, at)
      if found != (Marks {}) { marks[container.code] = found }
    }
  }

  marks
}

fn marks_of(order: [Container], at: Size) -> Marks {
  claim are_right(result, order, at)

  var marks = Marks {}
  for port in 0..max_ports {
    invariant marks.blocks_at == range_list(0, port).filter(it => is_blocking(order, at, it))
    invariant marks.buried_at == range_list(0, port).filter(it => is_buried(order, at, it))

    if order[at].passes(port) and order[..at].any(below => below.is_worked_at(port)) {
      marks.blocks_at.push(port)
    }

    if order[at].is_worked_at(port) and order[at + 1..].any(above => above.passes(port)) {
      marks.buried_at.push(port)
    }
  }

  marks
}

// The containers before this position have their marks, and the others have none.
spec fn is_marked_up_to(marks: Map<Text, Marks>, plan: Plan, number: Int, next: Int) -> Bool {
  plan.quay.all(container => not marks.has(container.code)) and every other, stack in plan.stacks {
    every at, container in stack.order {
      if other < number or (other == number and at < next) {
        is_marked(marks, stack.order, at)
      } else {
        not marks.has(container.code)
      }
    }
  }
}
