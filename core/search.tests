fn weights_of(is_used: [Bool]) -> List<Weight> { is_used.map(used => Weight.of(used)) }

test "a cycle of verdicts is noticed, however late it starts and however long it is" {
  (lead_in, period) = (each(0..20), each(1..20))
  var cycles = CycleWatch { seen: [] }
  first_repeat = List
    .filled_by(100, round => {
      place = if round < lead_in { round } else { lead_in + (round - lead_in) % period }
      cycles.is_repeat(weights_of(List.filled_by(40, at => at == place)))
    })
    .find(true)

  expect first_repeat is some(round) and round >= lead_in + period
}

test "the span is narrowed ever less often" {
  var narrowing = NarrowingTimer {}, due = List<Int>()
  for round in 1..=100 {
    if narrowing.count_round() { due.push(round) }
  }

  expect due == [3, 12, 48]
}

test "leaps are tried ever less often, until one helps" {
  var leaps = LeapTimer {}, due = List<Int>()
  for round in 1..=20 {
    if not leaps.count_round() { continue }
    due.push(round)
    leaps.restart(round == 17)
  }

  expect due == [3, 5, 9, 17, 18, 20]
}
