import ./samples { bar, blade }
import ./tools { Tool }

fn rubs(rack: [Tool]) -> List<Rub> {
  work = bar(20, 12, [(0, 2), (12, 2)])
  reaches = rack.map(tool => tool.reach(work))
  steps = List.filled_by(rack.size, tool => Step { tool, removed: 1 })
  find(work, reaches, steps, 0)
}

// The chuck keeps this blade out of the first two columns, and its holder overhangs them while it
// cuts the next two.
test "a holder that overhangs stock which its blade can't reach is reported" {
  expect rubs([blade("stubby", 1, 4, 2)]) == [Rub { step: 0, span: Span { start: 2, end: 4 } }]
}

test "there's no warning once an earlier step has cleared the way" {
  expect rubs([blade("slim", 1, 4, 0), blade("stubby", 1, 4, 2)]) == []
}
