// What the page tests do and read, in a planner's words.
import json
import test_tabs { BrowserTab, css, open_tab }
import ./rules/plan { Plan }
import ./rules/plan_file { PlanFile }

pub fn open_plan(plan: Plan) -> BrowserTab {
  tab = open_tab("/")
  save_elsewhere(tab, plan)
  tab.reload()
  tab
}

// The page hears of it as it would of another tab's change.
pub fn save_elsewhere(tab: BrowserTab, plan: Plan) {
  tab.store(:unsent, "plan", json.encode(PlanFile.of(plan)))
}

pub fn saved_plan(tab: BrowserTab) -> Plan {
  plan_file.parse(tab.stored(:unsent, "plan") else "")?.plan() else panic("no plan is saved")
}

// The serial numbers in a stack, from the bottom up.
pub fn pile(tab: BrowserTab, stack: Int) -> Text {
  tab.texts(css("#stack-{stack} .pile .code")).reversed().map(code => serial(code)).join(" ")
}

fn serial(code: Str) -> Text { code.cut(' ').1 else code }

pub fn choose_file(tab: BrowserTab, within: Str, text: Str) {
  tab.add_file("chosen", "text/csv", text.bytes)
  tab.type(css("{within} input[type=file]"), "chosen")
}

pub fn go_to_port(tab: BrowserTab, number: Int) { tab.click(css("#port-{number}")) }

pub fn quay(tab: BrowserTab) -> List<Text> { tab.texts(css("#quay .pile .code")) }

// Picks a card up, and steers it with arrow keys such as "left left down".
pub fn carry(tab: BrowserTab, code: Str, keys: Str) {
  tab.press_in("Move {code}", "space")
  for key in keys.words() { tab.press(key) }
}

pub fn move_card(tab: BrowserTab, code: Str, keys: Str) {
  carry(tab, code, keys)
  tab.press("space")
}
