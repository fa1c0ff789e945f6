test "both ends of a rule are allowed" {
  rule = Rule.number(min: 300, max: 86_400)
  expect rule.allows(each(300, 86_400))
  expect not rule.allows(each(Int.min_value(), 299, 86_401, Int.max_value()))
}

expect Rule.number(min: 0).allows(Int.max_value())
expect Rule.number(max: 0).allows(Int.min_value())

expect Rule.number(min: 5, max: 5).can_be_kept() and not Rule.number(min: 6, max: 5).can_be_kept()
expect Rule.number(max: -1).can_be_kept() and not Rule.items(max: -1).can_be_kept()

test "each broken rule is returned once, however often it's declared" {
  short = Rule.bytes(max: 3)
  shorter = Rule.bytes(max: 2)
  rules = [short, Rule.bytes(max: 9), Rule.characters(max: 1), shorter, short]
  expect broken_by(rules, :bytes, 4) == [short, shorter]
}

expect Rule.number(min: 0, max: 60).complaint(-1) == "is -1, but must be 0 to 60"
expect Rule.bytes(max: 255).complaint(256) == "has 256 bytes, but must have at most 255"
expect Rule.characters(max: 3).complaint(4) == "has 4 characters, but must have at most 3"
expect Rule.items(min: 2).complaint(1) == "has 1 item, but must have at least 2"
