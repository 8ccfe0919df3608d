import ./fixtures { dry, roomy_plan }

test "a container can block at one port and be buried at another" {
  order = [dry("Base", 0, 4), dry("A", 0, 1), dry("B", 0, 2), dry("C", 0, 3)]
  marks = find_marks(roomy_plan([order, [dry("Clear", 0, 1)]], quay: [dry("Waiting", 0, 3)]))
  expect marks.keys() == ["A", "B", "C"]
  expect marks.get("A") == Marks { buried_at: [1] }
  expect marks.get("B") == Marks { blocks_at: [1], buried_at: [2] }
  expect marks.get("C") == Marks { blocks_at: [1, 2] }
}

test "both of the containers under one blocker are buried" {
  marks = find_marks(roomy_plan([[dry("A", 0, 1), dry("B", 0, 1), dry("C", 0, 2)]]))
  expect marks.filter((_, it) => it.buried_at == [1]).keys() == ["A", "B"]
}

test "nothing is marked when the first off is on top" {
  expect find_marks(roomy_plan([[dry("A", 0, 3), dry("B", 1, 2), dry("C", 2, 3)]])).size == 0
}
