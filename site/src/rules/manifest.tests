import ./fixtures { dry, layout, roomy_plan }

test "a removed container's stack keeps the rest" {
  expect layout(removed(roomy_plan([[dry("A", 0, 2), dry("B", 0, 1)]]), "A")) == "B"
}

test "a new container whose number is all hyphens isn't taken for a respelling" {
  plan = roomy_plan([[dry("-", 0, 1)]])
  expect added(plan, [dry("--", 0, 1)]) fails Flaw.repeated_container("-")
}
