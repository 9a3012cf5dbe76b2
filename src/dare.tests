const dared = 3
const other = 4

// Follows a dare from tick 125, while these glasses break at these ticks.
fn after_breaks(breaks: [(Int, Size)]) -> Dares {
  var dares = Dares.new()
  dares.make(dared, 125)
  for tick in 126..=400 {
    dares.judge(tick, breaks.filter(((at, _)) => at == tick).map(((_, id)) => id))
  }

  dares
}

// Returns how that dare ended, in which tick, and what it paid.
fn ending(breaks: [(Int, Size)]) -> (Outcome, Int, Int) {
  dares = after_breaks(breaks)
  [past] = dares.past else panic("a dare ends once")
  (past.outcome, past.ended_at, dares.winnings())
}

test ending {
  []                           => (:too_late, 300, 0)
  [(126, dared)]               => (:won, 126, 40)
  [(300, dared)]               => (:won, 300, 40)
  [(301, dared)]               => (:too_late, 300, 0)
  [(150, other), (200, dared)] => (:won, 200, 40)
  [(150, other), (150, dared)] => (:won, 150, 40)
  [(151, other), (200, dared)] => (:another_glass, 151, 0)
  [(200, other), (200, dared)] => (:another_glass, 200, 0)
  [(200, dared), (200, other)] => (:another_glass, 200, 0)
  [(200, dared), (201, other)] => (:won, 200, 40)
  [(300, other)]               => (:another_glass, 300, 0)
}

test "the first dare is due from tick 125, and none that wouldn't fit by the bell" {
  expect [124, 125, 2075, 2076].map(tick => Dares.new().is_due(tick)) == [false, true, true, false]
}

test "a dare is due 75 ticks after the last one ended" {
  (tick, id, due) = each((300, dared, 375), (301, dared, 375), (151, other, 226))
  dares = after_breaks([(tick, id)])
  expect not dares.is_due(due - 1) and dares.is_due(due) and dares.is_due(due + 1)
}

test "no dare is due while one is open" {
  var dares = Dares.new()
  dares.make(dared, 125)
  expect not dares.is_due(each(125, 200, 299))
}

test "each win raises the prize by 20, up to 100, and either kind of loss puts it back to 40" {
  var dares = Dares.new(), broken: List<Size> = [other]
  if each(true, false) { broken.clear() }
  for round, is_won in [true, true, true, true, true, false, true] {
    tick = 125 + 250 * round
    dares.make(dared, tick)
    if is_won { dares.judge(tick + 175, [dared]) } else { dares.judge(tick + 175, broken) }
  }

  expect dares.past.map(past => Int(past.dare.prize)) == [40, 60, 80, 100, 100, 100, 40]
  expect dares.winnings() == 420
}
