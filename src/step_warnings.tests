import ./models/step_model { fresh_stock }
import ./samples { bar, blade }
import ./surfaces
import ./tools { Tool }

// Each tool's warnings, if they're used in this order.
fn warnings_for(rack: [Tool]) -> List<List<Span>> {
  work = bar(20, 12, [(0, 2), (12, 2)])
  var found = List<List<Span>>(), surface = fresh_stock(work)
  for each in rack {
    reach = each.reach(work)
    found.push(find(work, reach, surface, 0))
    surfaces.cut(edit surface, reach.surface)
  }

  found
}

// The chuck keeps this blade out of the first two columns, and its holder overhangs them while it
// cuts the next two.
test "a holder that overhangs stock which its blade can't reach is reported" {
  expect warnings_for([blade("stubby", 1, 4, 2)]) == [[Span { start: 2, end: 4 }]]
}

test "there's no holder warning once an earlier step has cleared the way" {
  expect warnings_for([blade("slim", 1, 4, 0), blade("stubby", 1, 4, 2)]) == [[], []]
}
