type Small = Int where 0 <= it <= 16
data Change { is_added: Bool, start: Small, end: Small }

test "acts like a plain set of numbers" (changes: List<Change>, start: Small, end: Small) {
  var set = MinuteSet.empty(), model = Set<Int>()
  for change in changes {
    span = Span { start: change.start, end: change.end }
    if change.is_added { set.add(span) } else { set.remove(span) }
    for minute in span.start..span.end {
      if change.is_added { _ = model.add(minute) } else { _ = model.swap_remove(minute) }
    }
  }

  for minute in -1..=17 { expect set.has(minute) == model.has(minute) }
  for run in set.spans {
    expect run.start < run.end and not model.has(run.start - 1) and not model.has(run.end)
  }

  window = Span { start, end }
  inside = model.keys().filter(minute => start <= minute < end)
  expect set.first_in(window) == inside.min() and set.last_in(window) == inside.max()
  common = set.intersection(MinuteSet.of(window))
  for minute in -1..=17 { expect common.has(minute) == inside.has(minute) }
  expect common == MinuteSet.of(window).intersection(set)
  if start < end { expect set.covers(window) == (inside.size == end - start) }
}
