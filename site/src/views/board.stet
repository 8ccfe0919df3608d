// The main screen: the bay, with the plan's checks and suggestions beside it.
import icons { Icon }
import ../state/document
import ./call { Call }
import ./passage { Passage }
import ./suggestions { Suggestions }
import ./summary { Summary }

pub view Board() {
  live code_length = document.ports.map(port => port.code.char_count()).max() else 0
  live number_length = document.plan.cargo().map(it => it.code.char_count()).max() else 0

  <div
    class="board"
    class.under-way={document.plan.is_under_way()}
    style.--stacks={document.plan.stacks.size}
    style.--code-length={max(@code_length, 3)}
    style.--number-length={@number_length}
  >
    <Call/>
    <aside><Passage/><Summary/><Suggestions/><Legend/></aside>
  </div>
}

view Legend() {
  <ul class="legend" aria-label="How to read the board">
    <li><Icon name={icons.hand}/>"Drag a card, or click it and use the arrow keys."</li>
    <li><Icon name={icons.palette}/>"A card has the color of its destination."</li>
    <li><span class="sample"></span>"Yellow is in the way at this port."</li>
    <li>
      <Icon name={icons.snowflake}/>
      "Refrigerated, so it needs a slot with"
      <Icon name={icons.zap}/>
      "power."
    </li>
    if document.plan.is_under_way() {
      <li><Icon name={icons.lock}/>"Shipped at a closed call, so it can't be moved."</li>
    }
  </ul>
}
