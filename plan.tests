fn packets_of(texts: [Str]) -> List<List<u8>> { texts.map(text => copy text.bytes) }
fn shown(plan: Plan) -> List<Text> { plan.slots.map(slot => "{slot}") }

test "patterns that fit are loaded as they are" {
  plan = Plan.new([Pattern.exact(1, "a"), Pattern.exact(1, "b")], packets_of([".c"]), 3)
  expect shown(plan) == ["@1 61", "@1 62"] and plan.false_alarms == 0
  expect Plan.new([], packets_of(["a"]), 1).slots.is_empty()
}

test "the sample decides which patterns are merged" {
  patterns = [Pattern.exact(0, "aa"), Pattern.exact(0, "ab"), Pattern.exact(0, "ba")]
  expect shown(Plan.new(patterns, packets_of(["ac"]), 2)) == ["@0 61 62", "@0 60/fc 61"]
  expect shown(Plan.new(patterns, packets_of(["ca"]), 2)) == ["@0 62 61", "@0 61 60/fc"]
  expect Plan.new(patterns, packets_of(["ac", "ca", "ca", "aa"]), 2).false_alarms == 1
}

test "with no sample, the merge that masks least is chosen" {
  patterns = [Pattern.exact(0, [0x00]), Pattern.exact(0, [0xf0]), Pattern.exact(0, [0xf1])]
  expect shown(Plan.new(patterns, [], 2)) == ["@0 00", "@0 f0/fe"]
}

test "a merge may use a window that neither pattern would have" {
  port = Pattern.exact(0, "p")
  patterns = [30, 60].map(at => Pattern.all_of([port, Pattern.exact(at, "tag")]))
  expect shown(Plan.new(patterns, [], 2)) == ["@30 74 61 67", "@60 74 61 67"]
  expect shown(Plan.new(patterns, [], 1)) == ["@0 70"]
}

test "patterns with nothing in common share a slot that admits everything" {
  plan = Plan.new([Pattern.exact(0, "a"), Pattern.exact(1, "b")], packets_of(["", "xx", "a"]), 1)
  expect shown(plan) == ["any packet"] and plan.false_alarms == 2
}

test "a pattern that's registered twice doesn't take a slot from another" {
  arp = Pattern.exact(12, [0x08, 0x06])
  patterns = [arp, arp, Pattern.exact(42, "call"), Pattern.exact(42, "chat")]
  expect shown(Plan.new(patterns, [], 3)).sorted()
    == ["@12 08 06", "@42 63 61 6c 6c", "@42 63 68 61 74"]
}
