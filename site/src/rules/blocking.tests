import ./fixtures { codes, dry }

test "a container that covers two others is rehandled once" {
  order = [dry("A", 0, 1), dry("B", 0, 1), dry("C", 0, 2)]
  expect codes(blockers(order, 1)) == "C"
  expect count_rehandles(order) == 1
}

test "a container that blocks at two ports is rehandled at each" {
  order = [dry("A", 0, 2), dry("B", 0, 1), dry("C", 0, 3)]
  expect [0, 1, 2, 3].map(port => codes(blockers(order, port))) == ["", "C", "C", ""]
  expect count_rehandles(order) == 2
}

test "loading beneath a container makes it a blocker" {
  order = [dry("A", 1, 3), dry("B", 0, 2)]
  expect codes(blockers(order, 1)) == "B"
  expect count_rehandles(order) == 1
}

test "a discharge and a load beneath the same container cost one rehandle" {
  order = [dry("Base", 0, 3), dry("Off", 0, 1), dry("On", 1, 2), dry("Top", 0, 2)]
  work = work_at(order, 1)
  expect [codes(work.untouched), codes(work.off), codes(work.on)] == ["Base", "Off Top", "On Top"]
  expect count_rehandles(order) == 1
}

test "nothing blocks when the first off is on top" {
  order = [dry("A", 0, 3), dry("B", 1, 2), dry("C", 2, 3)]
  expect count_rehandles(order) == 0
  expect count_rehandles([]) == 0
}
