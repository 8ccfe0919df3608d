// What the page tests do and read, in a planner's words.
import json
import test_tabs { BrowserTab, css, open_blank_tab, open_tab, wait }
import ./rules/plan { Plan }
import ./rules/plan_file { PlanFile }

pub fn open_plan(plan: Plan) -> BrowserTab {
  tab = open_tab("/")
  save_elsewhere(tab, plan)
  tab.reload()
  tab
}

// The sample, at its cargo list.
pub fn open_cargo() -> BrowserTab {
  tab = open_tab("/")
  tab.click("Cargo")
  tab
}

// The sample, in a window of this size.
pub fn open_window(width: Int, height: Int, is_touch: Bool = false) -> BrowserTab {
  tab = open_blank_tab()
  if is_touch { tab.add_touch_screen() }
  tab.resize(width, height)
  tab.visit("/")
  tab
}

// The page hears of it as it would of another tab's change.
pub fn save_elsewhere(tab: BrowserTab, plan: Plan) {
  tab.store(:unsent, "plan", json.encode(PlanFile.of(plan)))
}

pub fn saved_plan(tab: BrowserTab) -> Plan {
  plan_file.parse(tab.stored(:unsent, "plan") else "")?.plan() else panic("no plan is saved")
}

// The serial numbers in a stack, from the bottom up.
pub fn pile(tab: BrowserTab, stack: Int) -> Text {
  tab.texts(css("#stack-{stack} .pile .code")).reversed().map(code => serial(code)).join(" ")
}

fn serial(code: Str) -> Text { code.cut(' ').1 else code }

pub fn choose_file(tab: BrowserTab, within: Str, text: Str) {
  tab.add_file("chosen", "text/csv", text.bytes)
  tab.type(css("{within} input[type=file]"), "chosen")
}

pub fn go_to_port(tab: BrowserTab, number: Int) { tab.click(css("#port-{number}")) }

pub fn quay(tab: BrowserTab) -> List<Text> { tab.texts(css("#quay .pile .code")) }

// Rows slide to their places and the page scrolls smoothly, so neither can be measured until then.
pub fn wait_for_slide() { wait(300ms) }

// Picks a card up, and steers it with arrow keys such as "left left down".
pub fn carry(tab: BrowserTab, code: Str, keys: Str) {
  tab.press_in("Move {code}", "space")
  for key in keys.words() { tab.press(key) }
}

pub fn move_card(tab: BrowserTab, code: Str, keys: Str) {
  carry(tab, code, keys)
  tab.press("space")
}

pub fn extra_lifts(tab: BrowserTab) -> Int {
  tab.texts(css(".score strong")).join(" ").to_int() else panic("the summary has one number")
}

pub fn notices(tab: BrowserTab) -> List<Text> { tab.texts(css(".toast")) }

// Leaves only this container in the cargo list.
pub fn search_for(tab: BrowserTab, code: Str) {
  tab.type(css("input[type=search]"), code)
  tab.press("enter")
}

// Such as "KTWU 1042 22.0 Stack 1", from the cargo list.
pub fn listing(tab: BrowserTab, code: Str) -> Text {
  search_for(tab, code)
  tab.texts(css("tbody td:is(:nth-child(1), :nth-child(2), :nth-child(6))")).join(" ")
}

// The cells of one line of a crane sheet, as they're printed.
pub data SheetLine {
  lift: Text,
  move: Text,
  code: Text,
  stack: Text,
  tier: Text,
  tonnes: Text,
  to: Text,
  difference: Text,
  note: Text,
}

// The sheet for a call, counted from 1. The crane sheets have to be on the screen.
pub fn sheet(tab: BrowserTab, call: Int) -> List<SheetLine> {
  // A sheet with no lifts has a row that says so, in which nothing is bold.
  tab.texts(css("#sheet-{call} tbody tr:has(b) td")).chunks(9).map(cells => {
    [lift, move, code, stack, tier, tonnes, to, difference, note] =
      cells else panic("a line has nine cells")
    SheetLine { lift, move, code, stack, tier, tonnes, to, difference, note }
  })
}
