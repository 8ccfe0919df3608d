import ./fixtures { Booking, dealt_plan }
import ./sample { sample_plan }

test "a plan reads back as it was" (bookings: List<Booking>) {
  plan = dealt_plan(bookings)
  expect parse(json.encode(PlanFile.of(plan)))?.plan() == plan
}

test "a file that breaks a rule isn't read" {
  text = json.encode(PlanFile.of(sample_plan()))
  expect parse(text) is not none
  expect parse(text.replace(`"limit":70.0`, `"limit":40.0`)) is none
  expect parse(text.replace(`"sockets":2`, `"sockets":1`)) is none
  expect parse(text.replace("KTWU 7061", "KTWU 1042")) is none
  expect parse(text.replace(`"to":4`, `"to":5`)) is none
  expect parse(text.replace("LEH", "RTM")) is none
}

test "a file that misspells the need for power doesn't open with its reefers dry" {
  text = json.encode(PlanFile.of(sample_plan()))
  expect parse(text.replace(`"is_reefer":true`, `"is_refer":true`)) is none
}

test "no field of a file is ever guessed" (bookings: List<Booking>) {
  parts = json.encode(PlanFile.of(dealt_plan(bookings))).split_text(`":`).list()
  for at in 1..parts.size {
    (up_to_name, from_value) = (parts[..at].join(`":`), parts[at..].join(`":`))
    expect parse(up_to_name + `":` + from_value) is not none
    expect parse(up_to_name + `_misspelled":` + from_value) is none
    expect parse(up_to_name + `":null,"was":` + from_value) is none
  }
}
