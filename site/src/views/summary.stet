// How the plan stands over the whole voyage.
import icons { Icon }
import ../rules/container { PortIndex }
import ../rules/crane_sheet { lopsided_calls }
import ../rules/summary { fullest_stack, lopsided_legs }
import ../state/adviser
import ../state/document
import ../state/screen
import ../state/timeline

pub view Summary() {
  live rehandles = document.plan.rehandles()

  <section class="panel summary" aria-label="The whole voyage">
    <div class="score">
      <strong class.clear={@rehandles == 0}>"{@rehandles}"</strong>
      <div>
        <b>
          if @rehandles == 1 { "extra lift this voyage" } else { "extra lifts this voyage" }
        </b>
        if document.plan.is_under_way() {
          <span class="made">
            "{document.plan.rehandles_made()} made, {document.plan.rehandles_to_come()} to come"
          </span>
        }
        <small>"Each is a box lifted off and put back."</small>
      </div>
    </div>
    <ul class="checks">
      <WeightCheck/>
      <BalanceCheck/>
      <CraneCheck/>
      <CargoCheck/>
    </ul>
  </section>
}

view WeightCheck() {
  <Check is_met>
    if fullest_stack(document.plan) is some(peak) {
      "Stack {peak.stack + 1} comes nearest its limit, with {peak.spare} t to spare."
    } else {
      "The bay is empty."
    }
  </Check>
}

view BalanceCheck() {
  live legs = lopsided_legs(document.plan)

  <Check is_met={@legs.is_empty()}>
    if @legs.is_empty() { "In balance on every leg" } else { "Out of balance leaving " }
    for at, leg in @legs key leg {
      if at > 0 { ", " }
      <button class="link" on.click={timeline.show(leg, :departure)}>
        {document.ports[leg].name}
      </button>
    }
    "."
  </Check>
}

view CraneCheck() {
  live calls = lopsided_calls(document.sheets)

  <Check is_met={@calls.is_empty()}>
    if @calls.is_empty() {
      "In balance after every lift"
    } else {
      "Out of balance during the lifts at "
    }
    for at, call in @calls key call {
      if at > 0 { ", " }
      <button class="link" on.click={timeline.show_worst_lift(PortIndex(call))}>
        {document.ports[call].name}
      </button>
    }
    "."
  </Check>
}

view CargoCheck() {
  live total = document.plan.cargo().size
  live waiting = document.plan.quay.size

  <Check is_met={@total > 0 and @waiting == 0}>
    if @total == 0 {
      <button class="link" on.click={screen.open(:cargo)}>"Add some cargo"</button>
    } else {
      "{@total - @waiting} of {@total} containers are stowed."
    }
    if @waiting > 0 {
      " "
      <button class="link" on.click={adviser.stow_the_rest()}>"Stow the rest for me"</button>
    }
  </Check>
}

view Check(is_met: Bool, children: view()) {
  <li class.unmet={not is_met}>
    <span class="sign">
      <Icon name={if is_met { icons.circle_check } else { icons.triangle_alert }}/>
    </span>
    <span>children()</span>
  </li>
}
