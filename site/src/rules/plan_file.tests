import ./fixtures { Booking, FewPorts, dealt_plan, under_way }
import ./sample { sample_plan }

test "a plan reads back as it was" (bookings: List<Booking>) {
  plan = dealt_plan(bookings)
  expect parse(json.encode(PlanFile.of(plan)))?.plan() == plan
}

test "a file that breaks a rule isn't read" {
  text = json.encode(PlanFile.of(sample_plan()))
  expect parse(text) is not none
  expect parse(text.replace(`"limit":70.0`, `"limit":40.0`)) is none
  expect parse(text.replace(`"sockets":2`, `"sockets":1`)) is none
  expect parse(text.replace("KTWU 7061", "KTWU 1042")) is none
  expect parse(text.replace(`"to":4`, `"to":5`)) is none
  expect parse(text.replace("LEH", "RTM")) is none
}

test "closed calls read back" (bookings: List<Booking>, closed_calls: FewPorts) {
  plan = under_way(dealt_plan(bookings), closed_calls)
  expect parse(json.encode(PlanFile.of(plan)))?.plan() == plan
}

test "a file from before calls could be closed opens with none closed, and saves as it was" {
  text = `{"voyage":{"name":"","ports":[{"code":"HAM","name":"Hamburg"},`
    + `{"code":"RTM","name":"Rotterdam"}],"tolerance":30.0},`
    + `"stacks":[{"rating":{"limit":150.0,"tiers":5,"sockets":0},"order":[]}],`
    + `"quay":[{"code":"A","weight":20.0,"from":0,"to":1,"is_reefer":false}]}`
  plan = parse(text)?.plan() else panic("it opens")
  expect not plan.is_under_way() and json.encode(PlanFile.of(plan)) == text
}

test "a file can't close the last call, or one that has cargo waiting" {
  calls = each(1, 4)
  text = json.encode(PlanFile.of(under_way(sample_plan(), calls)))
  expect parse(text) is not none
  expect parse(text.replace("\"closed_calls\":{calls}", "\"closed_calls\":{calls + 1}")) is none
}

test "a file that misspells the need for power doesn't open with its reefers dry" {
  text = json.encode(PlanFile.of(sample_plan()))
  expect parse(text.replace(`"is_reefer":true`, `"is_refer":true`)) is none
}

test "no field of a file is ever guessed" (bookings: List<Booking>) {
  parts = json.encode(PlanFile.of(dealt_plan(bookings))).split_text(`":`).list()
  for at in 1..parts.size {
    (up_to_name, from_value) = (parts[..at].join(`":`), parts[at..].join(`":`))
    expect parse(up_to_name + `":` + from_value) is not none
    expect parse(up_to_name + `_misspelled":` + from_value) is none
    expect parse(up_to_name + `":null,"was":` + from_value) is none
  }
}
