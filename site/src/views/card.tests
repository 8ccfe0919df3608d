import test_tabs { css }
import ../rules/fixtures { reefer, roomy_plan, route_rows, under_way }
import ../rules/plan { Plan }
import ../rules/rerouting { with_route }
import ../steps { open_plan, save_elsewhere }

with test_tabs

test "a reefer's card shows all of a standard container number" {
  tab = open_plan(roomy_plan([[reefer("MSWU1234567", 0, 1)], [], [], [], [], [], [], [], [], []]))
  tab.resize(1366, 800)
  expect not tab.overflows_horizontally(css(".code"))
}

// The top card blocks at two ports, which is the most that it names. M is about the widest letter.
fn wide_plan(number_length: Int, code_length: Int) -> Plan {
  cargo = [1, 2, 3, 4].map(to => reefer("{to}".pad_start(number_length, fill: 'M'), 0, to))
  plan = roomy_plan([cargo[..3].list(), [], [], []], quay: cargo[3..].list())
  var rows = route_rows(plan)
  for edit row in rows {
    row.port.code = row.port.code[..1].pad_start(code_length, fill: 'M')
  }

  with_route(plan, "", rows).plan
}

test "nothing on a card is cut off, however long the numbers and the ports' codes are" {
  set_time_limit(180s)
  tab = open_plan(wide_plan(1, 1))
  tab.resize(390, 800)
  for number_length in [1, 9, 11, 14] {
    for code_length in 3..=5 {
      save_elsewhere(tab, wide_plan(number_length, code_length))
      for card in ["#stack-1 .port-3", "#quay .box"] {
        parts = [card, "{card} .code", "#stack-1 .port-3 .flag"]
        cut_off = parts.filter(part => tab.overflows_horizontally(css(part)))
        expect (number_length, code_length, cut_off) == (number_length, code_length, [])
      }
    }
  }
}

test "the mark on a shipped reefer leaves room for all of its number" {
  set_time_limit(180s)
  tab = open_plan(wide_plan(1, 1))
  tab.resize(390, 800)
  for number_length in [9, 11, 14] {
    save_elsewhere(tab, under_way(wide_plan(number_length, 3), 1))
    expect tab.count(css("#stack-1 .port-3 .shipped")) == 1
    expect not tab.overflows_horizontally(css("#stack-1 .port-3 .code"))
  }
}
