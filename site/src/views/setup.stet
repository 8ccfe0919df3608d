// The buttons that open the dialogs for the ship's particulars.
import icons { Icon }
import ./route_form { RouteForm }
import ./stacks_form { StacksForm }

type Form = closed | route | stacks

pub view Setup() {
  var open_form = Form.closed

  <button class="ghost" aria-label="Route" on.click={@open_form = :route}>
    <Icon name={icons.route}/><span class="wide-only">"Route"</span>
  </button>
  <button class="ghost" aria-label="Stacks" on.click={@open_form = :stacks}>
    <Icon name={icons.sliders_vertical}/><span class="wide-only">"Stacks"</span>
  </button>
  match @open_form {
    :closed => {}
    :route => <RouteForm on.close={@open_form = :closed}/>
    :stacks => <StacksForm on.close={@open_form = :closed}/>
  }
}
