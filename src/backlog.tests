test "each suspicion comes out once, in order of days" (suspicions: List<Suspicion>) {
  var backlog = Backlog(), taken = List<Suspicion>()
  for suspicion in suspicions + suspicions { backlog.add(suspicion) }
  expect (backlog == Backlog()) == suspicions.is_empty()
  while backlog.earliest() is some(suspicion) {
    backlog.remove(suspicion)
    taken.push(suspicion)
  }

  expect Set.of(taken) == Set.of(suspicions) and taken.size == Set.of(taken).size
  expect taken.map(each => each.since).is_sorted()
}
