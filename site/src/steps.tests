// What the page tests do and read, in a planner's words.
import test_tabs { BrowserTab, css }

pub fn card(code: Str) -> Text { css(".pile [data-code='{code}']") }

// The serial numbers in a stack, from the bottom up.
pub fn pile(tab: BrowserTab, stack: Int) -> Text {
  tab.texts(css("#stack-{stack} .pile .code")).reversed().map(code => serial(code)).join(" ")
}

fn serial(code: Str) -> Text { code.cut(' ').1 else code }

pub fn go_to_port(tab: BrowserTab, number: Int) { tab.click(css("#port-{number}")) }
