import test_tabs { BrowserTab, css, open_tab }
import ../rules/correcting { corrected }
import ../rules/fixtures { dry, roomy, roomy_plan, route_rows }
import ../rules/manifest
import ../rules/plan { Plan }
import ../rules/rerating
import ../rules/rerouting
import ../rules/stack { Rating }
import ../steps { open_plan, save_elsewhere, saved_plan }

with test_tabs

test "a dialog that was left open doesn't bring back a limit that another tab has lowered" {
  (first, second) = (open_tab("/"), open_tab("/"))
  first.click("Stacks")
  second.click("Stacks")
  second.type("Stack 1 weight limit", "55")
  second.click("Save")

  first.type("Stack 2 tiers", "6")
  first.click("Save")
  expect saved_plan(first).stacks[0].rating.limit == 55.0
}

type Form = stacks | route | container
type Edit = limit | tolerance | name | ports | weight | removal | place

fn open_form(tab: BrowserTab, form: Form) {
  tab.click(match form {
    :stacks => "Stacks"
    :route => "Route"
    :container => "Edit A"
  })
}

fn edited(plan: Plan, change: Edit) -> Plan {
  rows = route_rows(plan)
  match change {
    :limit =>
      rerating.with_ratings(plan, [Rating { ..roomy, limit: 50.0 }], plan.voyage.tolerance).plan
    :tolerance => rerating.with_ratings(plan, [roomy], 5.0).plan
    :name => rerouting.with_route(plan, "Renamed", rows).plan
    :ports => rerouting.with_route(plan, plan.voyage.name, rows[1..]).plan
    :weight => corrected(plan, "A", dry("A", 1, 2, weight: 30.0)).plan
    :removal => manifest.removed(plan, "A")
    :place => manifest.all_ashore(plan)
  }
}

table shows(form: Form, change: Edit) -> Bool {
  :stacks    | :limit or :tolerance          => true
  :route     | :name or :ports               => true
  :container | :ports or :weight or :removal => true
  _          | _                             => false
}

test "no dialog undoes any edit in another tab, and one is refused only if it's out of date" {
  set_time_limit(180s)
  form = each(Form.all)
  plan = roomy_plan([[dry("A", 1, 2)]])
  tab = open_plan(plan)
  tab.click("Cargo")
  for change in Edit.all {
    save_elsewhere(tab, plan)
    open_form(tab, form)
    save_elsewhere(tab, edited(plan, change))
    tab.click("Save")
    expect saved_plan(tab) == edited(plan, change)
    expect tab.is_visible(css(".form-dialog")) == shows(form, change)
    if shows(form, change) {
      expect tab.has_text(css(".form-dialog .alert"), "changed in another tab")
      tab.click("Cancel")
    }
  }
}
