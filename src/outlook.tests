import ./names { max_languages }

// Everyone speaks the one language that's in demand. Agent 0 has no absence.
fn outlook_of(required: [Size], others: [List<Span>]) -> Outlook {
  var absences: List<List<Span>> = [[]]
  absences.extend(others)
  needs = required.map(agents => {
    var each_language: Needs = [0; max_languages]
    each_language[0] = agents
    each_language
  })

  Outlook { skills: List.filled(absences.size, [true; max_languages]), absences, needs }
}

fn two_minute_slot(required: [Size], others: [List<Span>]) -> Slot {
  spans = List.filled_by(required.size - 1, from => Span { from, to: from + 2 })
  outlook_of(required, others).best_slot(0, spans)
}

test "the best slot is the first in which the agent can be spared throughout" {
  expect two_minute_slot([1, 1, 2, 2], [[]]) == Slot { start: 0, harm: 0 }
  expect two_minute_slot([1, 2, 1, 2, 1, 1, 1], [[]]) == Slot { start: 4, harm: 0 }
  expect two_minute_slot([1, 1, 1, 1, 1], [[Span { from: 1, to: 3 }]]) == Slot { start: 3, harm: 0 }
}

test "each of a colleague's absences counts" {
  absences: List<Span> = [Span { from: 2, to: 3 }, Span { from: 0, to: 1 }]
  expect two_minute_slot([1, 1, 1, 1, 1], [absences]) == Slot { start: 3, harm: 0 }
}

test "if the agent can never be spared, it's the first in which the floor is least short" {
  expect two_minute_slot([2, 2, 2, 2], [[]]) == Slot { start: 0, harm: 1 }
  expect two_minute_slot([2, 2, 2, 2, 2], [[Span { from: 0, to: 2 }]]) == Slot { start: 2, harm: 1 }
}

test "a longer span only loses if the floor is shorter in it" {
  spans = [Span { from: 0, to: 3 }, Span { from: 1, to: 3 }]
  expect outlook_of([2, 2, 2], [[]]).best_slot(0, spans) == Slot { start: 0, harm: 1 }
  expect outlook_of([3, 2, 2], [[]]).best_slot(0, spans) == Slot { start: 1, harm: 1 }
}

test "an agent is sent away for every minute or for none" {
  var covers = outlook_of([1, 1, 2], [[]]).covers()
  expect not send_away(edit covers, 0)
  expect covers.all(minute => minute.posts[0] is not :away)

  expect send_away(edit covers[..2], 0)
  expect covers.map(minute => minute.posts[0] is :away) == [true, true, false]
  expect not send_away(edit covers[..2], 1)
}
