// What can be done to the plan as a whole.
import icons { Icon }
import uploads
import widgets/dialog
import widgets/menus
import ../rules/manifest
import ../rules/plan { Plan }
import ../rules/sample { sample_plan }
import ../state/document
import ../state/timeline
import ../state/transfer

// It's a popover and not a menu, because a menu's item can't open the file chooser.
pub view PlanMenu() {
  <menus.Popover class="ghost" aria-label="Plan" popup_label="The whole plan">
    view label() {
      <Icon name={icons.folder_open}/><span class="wide-only">"Plan"</span>
    }
    <div class="choices">
      <uploads.FileButton class="ghost" accept=".json" multiple={false} on.files={open(value)}>
        <Icon name={icons.upload}/>"Open a plan file"
      </uploads.FileButton>
      <button class="ghost" on.click={save()}><Icon name={icons.download}/>"Save to a file"</button>
      <button class="ghost" on.click={start_over(manifest.all_ashore(document.plan))}>
        <Icon name={icons.forklift}/>"Put everything on the quay"
      </button>
      <button class="ghost" on.click={clear_cargo()}>
        <Icon name={icons.trash_2}/>"Remove all the cargo"
      </button>
      <button class="ghost" on.click={load_sample()}>
        <Icon name={icons.ship}/>"Load the sample voyage"
      </button>
    </div>
  </menus.Popover>
}

fn open(files: [File]) {
  menus.close_popover()
  for file in files { transfer.open_plan(file) }
}

fn save() {
  menus.close_popover()
  transfer.save_plan()
}

fn start_over(fresh: Plan) {
  menus.close_popover()
  document.change(fresh)
  timeline.show_first_open_call()
}

action clear_cargo() {
  skip if running

  menus.close_popover()
  var detail = "The route and the stacks stay, ready for a new voyage."
  if document.plan.is_under_way() { detail += " Every call is reopened." }
  if await dialog.confirm("Remove all the cargo?", detail, accept: "Remove", is_destructive: true) {
    start_over(manifest.cleared(document.plan))
  }
}

action load_sample() {
  skip if running

  menus.close_popover()
  if await dialog.confirm(
    "Replace this plan with the sample?",
    accept: "Replace",
    is_destructive: true,
  ) {
    start_over(sample_plan())
  }
}
