// The dialog that sets the bay's stacks and their limits.
import icons { Icon }
import ../rules/plan { max_stacks }
import ../rules/rerating
import ../rules/stack { Limit, Rating, Sockets, Tiers }
import ../state/document
import ../wording
import ./form_dialog { FormDialog }

// A field that's blank is none.
data Entry { limit: Limit?, tiers: Tiers?, sockets: Sockets? }

fn Entry.rating(self) -> Rating? {
  Rating { limit: try @limit, tiers: try @tiers, sockets: try @sockets }
}

fn entry_for(rating: Rating) -> Entry {
  Entry { limit: rating.limit, tiers: rating.tiers, sockets: rating.sockets }
}

pub view StacksForm(on.close) {
  var entries = document.plan.stacks.map(stack => entry_for(stack.rating))
  var tolerance: Limit? = document.plan.voyage.tolerance
  var problem: Text? = none

  fn refuse(reason: Str) { @problem = reason }

  fn save() {
    if @entries.find_where(entry => entry.rating() is none) is some(at) {
      return refuse("Fill in all three numbers for stack {at + 1}.")
    }

    ratings = @entries.filter_map(entry => entry.rating())
    if ratings.find_where(rating => rating.sockets > rating.tiers) is some(at) {
      return refuse("Stack {at + 1} can't have more powered tiers than tiers.")
    }

    allowed = @tolerance else return refuse("Say how much heavier one side may be.")
    document.apply_refit(rerating.with_ratings(document.plan, ratings, allowed) catch error {
      return refuse(match error {
        rerating.Settled(found) => wording.settled(document.ports, found)
        plan.Flaw(found) => wording.flaw(document.ports, found)
      })
    })

    on.close()
  }

  source = (document.plan.stacks.map(stack => stack.rating), document.plan.voyage.tolerance)

  <FormDialog
    title="Stacks"
    source={source}
    problem={@problem}
    on.save={save()}
    on.close={on.close()}
  >
    <p class="muted">"Stack 1 is on the port side. Power reaches a stack's lowest tiers."</p>
    <div class="ratings">
      <span></span><b>"Limit in tonnes"</b><b>"Tiers"</b><b>"Powered tiers"</b>
      for at in 0..@entries.size {
        <RatingFields name="Stack {at + 1}" entry={edit @entries[at]}/>
      }
    </div>
    <div class="row">
      <button
        type="button"
        class="small"
        disabled={@entries.size == max_stacks}
        on.click={@entries.push(copy @entries[@entries.size - 1])}
      >
        <Icon name={icons.plus}/>"Add a stack"
      </button>
      <button
        type="button"
        class="small"
        disabled={@entries.size == 1}
        on.click={_ = @entries.pop()}
      >
        <Icon name={icons.minus}/>"Remove the last stack"
      </button>
    </div>
    <label>
      "Allowed difference between the sides, t" <input inputmode="decimal" value={edit @tolerance}/>
    </label>
  </FormDialog>
}

view RatingFields(name: Str, edit entry: Entry) {
  <span>{name}</span>
  <input aria-label="{name} weight limit" inputmode="decimal" value={edit @entry.limit}/>
  <input aria-label="{name} tiers" inputmode="numeric" value={edit @entry.tiers}/>
  <input aria-label="{name} powered tiers" inputmode="numeric" value={edit @entry.sockets}/>
}
