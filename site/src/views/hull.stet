// The hull, which carries a gauge for each stack's weight and one for the balance between the
// sides.
import ../rules/balance { Balance, balance_of }
import ../rules/container { Tonnes, total_weight }
import ../state/document
import ../state/timeline
import ../wording

pub view Hull() {
  live weights = timeline.piles.map(pile => total_weight(pile))
  live balance = balance_of(@weights, document.plan.voyage.tolerance)

  <div class="hull">
    <div class="gauges">
      for at, stack in document.plan.stacks key at {
        <WeightGauge number={at + 1} weight={@weights[at]} limit={stack.rating.limit}/>
      }
    </div>
    <BalanceGauge balance={@balance}/>
  </div>

  // The board has to stay level, so it's the sea that tilts, and it rises on the heavy side.
  <div class="sea" style.rotate="{needle_offset(@balance) * -1.2}deg"></div>
}

view WeightGauge(number: Int, weight: Tonnes, limit: Tonnes) {
  percent = weight.units * 100 / max(limit.units, 1)

  <div class="gauge" class.near={percent >= 90}>
    <span class="name">"Stack {number}"</span>
    <span class="load"><b>"{weight}"</b>" of {limit} t"</span>
    <div class="bar"><div class="fill" style.width="{percent}%"></div></div>
  </div>
}

view BalanceGauge(balance: Balance) {
  <div class="balance" class.listing={not balance.is_within_tolerance()}>
    <span class="side-weight">"Port side " <b>"{balance.port} t"</b></span>
    <div class="level">
      <div class="tube">
        <div class="needle" style.left="{50.0 + needle_offset(balance) * 50.0}%"></div>
      </div>
      <span class="verdict">{wording.balance(balance)}</span>
    </div>
    <span class="side-weight">"Starboard " <b>"{balance.starboard} t"</b></span>
  </div>
}

// From -1, far to port, to 1. The tolerance is reached halfway.
fn needle_offset(balance: Balance) -> F64 {
  difference = F64((balance.starboard - balance.port).units)
  (difference / F64(max(2 * balance.tolerance.units, 1))).clamp(-1.0, 1.0)
}
