// A container, painted in the color of the port that it's bound for.
import icons { Icon }
import ../rules/container { Container }
import ../rules/marks { Marks }
import ../state/adviser
import ../state/document
import ../state/timeline

pub view Card(container: Container) {
  marks = document.marks.get(container.code) else Marks {}
  blocks_here = marks.blocks_at.has(timeline.port)

  <div
    class="box port-{container.to}"
    class.blocking={blocks_here}
    class.highlighted={adviser.highlighted.has(container.code)}
    data-code={container.code}
  >
    <div class="line">
      if document.plan.is_shipped(container) {
        <span class="shipped" role="img" aria-label="Shipped"><Icon name={icons.lock}/></span>
      }
      <span class="code">{container.code}</span>
      if container.is_reefer {
        <span class="reefer" role="img" aria-label="Needs power">
          <Icon name={icons.snowflake}/>
        </span>
      }
    </div>
    <div class="line">
      <span class="trip">
        <small>"{document.port_code(container.from)}→"</small>
        <b>{document.port_code(container.to)}</b>
      </span>
      <span class="weight">"{container.weight} t"</span>
    </div>
    if not marks.blocks_at.is_empty() {
      <div class="flag">"Blocks {blocked_ports(marks)}"</div>
    } else if marks.buried_at.has(timeline.port) {
      <div class="flag buried">
        if container.to == timeline.port { "Buried" } else { "Loads beneath" }
      </div>
    }
  </div>
}

// A card has room for two codes.
fn blocked_ports(marks: Marks) -> Text {
  ports = marks.blocks_at
  if ports.size <= 2 { return ports.map(port => document.port_code(port)).join(" ") }

  next = ports.first_where(port => port >= timeline.port) else ports[0]
  "{document.port_code(next)} +{ports.size - 1}"
}
