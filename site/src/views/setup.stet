// The buttons that open the dialogs for the ship's particulars.
import icons { Icon }
import ./stacks_form { StacksForm }

type Form = closed | stacks

pub view Setup() {
  var open_form = Form.closed

  <button class="ghost" aria-label="Stacks" on.click={@open_form = :stacks}>
    <Icon name={icons.sliders_vertical}/><span class="wide-only">"Stacks"</span>
  </button>
  match @open_form {
    :closed => {}
    :stacks => <StacksForm on.close={@open_form = :closed}/>
  }
}
