// A set of minutes, kept as spans so that the search's cost doesn't depend on how long things take.
import ./clock { Minutes, Span }

// The spans are in order, and none is empty or touches another.
pub type MinuteSet { pub readonly spans: List<Span> = [] }
  claim every span in @spans { span.start < span.end }
  claim every j in 0..@spans.size {
    every i in 0..j { @spans[i].end < @spans[j].start }
  }

// The minutes that the spans stand for.
pub spec fn MinuteSet.contains(self, minute: Int) -> Bool {
  any span in @spans { span.contains(minute) }
}

pub spec fn MinuteSet.contains_all(self, start: Int, end: Int) -> Bool {
  every minute in start..end { @contains(minute) }
}

pub spec fn is_within_day(set: MinuteSet) -> Bool {
  every minute: Int {
    if set.contains(minute) { 0 <= minute < clock.minutes_per_day }
  }
}

// Minutes in a row are all in the same span.
pub proof fn is_one_run(set: MinuteSet, start: Int, end: Int) {
  require start < end
  claim set.contains_all(start, end)
    == any run in set.spans { run.start <= start and end <= run.end }

  prove every run in set.spans { not set.contains(run.end) }
}

pub fn MinuteSet.empty() -> MinuteSet {
  claim every minute: Int { not result.contains(minute) }

  MinuteSet {}
}

pub fn MinuteSet.of(span: Span) -> MinuteSet {
  claim every minute: Int { result.contains(minute) == span.contains(minute) }

  var set = MinuteSet {}
  set.add(span)
  set
}

// Returns the longest run of the set's minutes that has `minute` in it.
pub fn MinuteSet.run_at(self, minute: Int) -> Span? {
  claim (result is not none) == @contains(minute)
  claim if result is some(run) {
    run.contains(minute)
      and @contains_all(run.start, run.end)
      and not @contains(run.start - 1)
      and not @contains(run.end)
  }

  @spans.first_where(span => span.start <= minute < span.end)
}

pub fn MinuteSet.has(self, minute: Int) -> Bool {
  claim result == @contains(minute)

  @run_at(minute) is not none
}

pub fn MinuteSet.covers(self, span: Span) -> Bool {
  claim if span.start < span.end { result == @contains_all(span.start, span.end) }

  proof if span.start < span.end { is_one_run(self, span.start, span.end) }
  @spans.any(run => run.start <= span.start and span.end <= run.end)
}

// Returns the first minute of `window` that's in the set.
pub fn MinuteSet.first_in(self, window: Span) -> Int? {
  claim if result is some(first) { window.contains(first) and @contains(first) }
  claim every minute in window.start..(result else window.end) { not @contains(minute) }

  run = try @spans.first_where(span => span.overlaps(window))
  max(run.start, window.start)
}

pub fn MinuteSet.last_in(self, window: Span) -> Int? {
  claim if result is some(last) { window.contains(last) and @contains(last) }
  claim every minute in window.start..window.end {
    if @contains(minute) { result is some(last) and minute <= last }
  }

  run = try @spans.last_where(span => span.overlaps(window))
  min(run.end, window.end) - 1
}

pub fn MinuteSet.intersection(self, other: MinuteSet) -> MinuteSet {
  claim every minute: Int {
    result.contains(minute) == (@contains(minute) and other.contains(minute))
  }

  claim never panics

  var both = MinuteSet.empty()
  for ours in @spans {
    for theirs in other.spans {
      both.add(Span { start: max(ours.start, theirs.start), end: min(ours.end, theirs.end) })
    }
  }

  both
}

// Does nothing if `span` ends at or before its start, and nor does `remove`.
pub fn MinuteSet.add(edit self, span: Span) {
  claim every minute: Int {
    @contains(minute) == ((old self).contains(minute) or span.contains(minute))
  }

  claim never panics

  if span.start >= span.end { return }
  first = @spans.partition_point(run => run.end < span.start)
  end = @spans.partition_point(run => run.start <= span.end)
  if first == end { return @spans.insert(first, span) }

  @spans[first] = Span {
    start: min(@spans[first].start, span.start),
    end: max(@spans[end - 1].end, span.end),
  }

  @spans.remove_range(first + 1, end)
}

pub fn MinuteSet.remove(edit self, span: Span) {
  claim every minute: Int {
    @contains(minute) == ((old self).contains(minute) and not span.contains(minute))
  }

  claim never panics

  if span.start >= span.end { return }
  first = @spans.partition_point(run => run.end <= span.start)
  end = @spans.partition_point(run => run.start < span.end)
  if first == end { return }

  before = Span { start: @spans[first].start, end: span.start }
  after = Span { start: span.end, end: @spans[end - 1].end }
  @spans.remove_range(first, end)
  spec emptied = self
  if after.start < after.end { @spans.insert(first, after) }
  prove every minute: Int {
    @contains(minute) == (emptied.contains(minute) or after.contains(minute))
  }

  if before.start < before.end { @spans.insert(first, before) }
}

// Adds the times when work of this length could end, if it starts at one of the times in `ready`
// and all of it is in `open`. As a call, it would slow the search by about 2%.
pub inline fn MinuteSet.add_end_times(
  edit self,
  ready: MinuteSet,
  open: MinuteSet,
  minutes: Minutes,
) {
  proved require minutes > 0 and is_within_day(ready) and is_within_day(open)
  claim every end: Int {
    @contains(end)
      == ((old self).contains(end)
        or (ready.contains(end - minutes) and open.contains_all(end - minutes, end)))
  }

  claim never panics

  for done, opening in open.spans {
    invariant every end: Int {
      @contains(end)
        == ((old self).contains(end)
          or (ready.contains(end - minutes) and any i in 0..done {
            open.spans[i].start <= end - minutes and end <= open.spans[i].end
          }))
    }

    spec before = self
    prove open.contains(opening.start) and open.contains(opening.end - 1)
    for at, starts in ready.spans {
      invariant every end: Int {
        @contains(end)
          == (before.contains(end)
            or (opening.start <= end - minutes
              and end <= opening.end
              and any i in 0..at { ready.spans[i].contains(end - minutes) }))
      }

      prove ready.contains(starts.start) and ready.contains(starts.end - 1)
      @add(Span {
        start: max(starts.start, opening.start) + minutes,
        end: min(starts.end + minutes, opening.end + 1),
      })
    }
  }

  prove every end: Int {
    open.contains_all(end - minutes, end)
      == any run in open.spans { run.start <= end - minutes and end <= run.end }
  } by {
    is_one_run(open, end - minutes, end)
  }
}
