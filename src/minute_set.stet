// A set of minutes, kept as spans so that the search's cost doesn't depend on how long things take.
import ./clock { Span }

// The spans are in order, and none is empty or touches another.
pub type MinuteSet { pub readonly spans: List<Span> = [] }

pub fn MinuteSet.empty() -> MinuteSet { MinuteSet {} }

pub fn MinuteSet.of(span: Span) -> MinuteSet {
  var set = MinuteSet {}
  set.add(span)
  set
}

// Returns the longest run of the set's minutes that has `minute` in it.
pub fn MinuteSet.run_at(self, minute: Int) -> Span? {
  @spans.first_where(span => span.start <= minute < span.end)
}

pub fn MinuteSet.has(self, minute: Int) -> Bool { @run_at(minute) is not none }

pub fn MinuteSet.covers(self, span: Span) -> Bool {
  @spans.any(run => run.start <= span.start and span.end <= run.end)
}

// Returns the first minute of `window` that's in the set.
pub fn MinuteSet.first_in(self, window: Span) -> Int? {
  run = try @spans.first_where(span => span.overlaps(window))
  max(run.start, window.start)
}

pub fn MinuteSet.last_in(self, window: Span) -> Int? {
  run = try @spans.last_where(span => span.overlaps(window))
  min(run.end, window.end) - 1
}

// Does nothing if `span` ends at or before its start, and nor does `remove`.
pub fn MinuteSet.add(edit self, span: Span) {
  if span.start >= span.end { return }
  first = @spans.partition_point(run => run.end < span.start)
  end = @spans.partition_point(run => run.start <= span.end)
  if first == end { return @spans.insert(first, span) }

  @spans[first] = Span {
    start: min(@spans[first].start, span.start),
    end: max(@spans[end - 1].end, span.end),
  }

  @spans.remove_range(first + 1, end)
}

pub fn MinuteSet.remove(edit self, span: Span) {
  if span.start >= span.end { return }
  first = @spans.partition_point(run => run.end <= span.start)
  end = @spans.partition_point(run => run.start < span.end)
  if first == end { return }

  before = Span { start: @spans[first].start, end: span.start }
  after = Span { start: span.end, end: @spans[end - 1].end }
  @spans.remove_range(first, end)
  if after.start < after.end { @spans.insert(first, after) }
  if before.start < before.end { @spans.insert(first, before) }
}
