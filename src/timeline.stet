// The time ahead in which a person, or anyone of a group, is at work.
import ./calendar { Span }
import ./minutes { Minute, end_of_time }

// The spans are in order, and don't overlap.
pub type Timeline { spans: List<Span> }

// Takes spans in any order. Time that's in several of them counts once.
pub fn Timeline.of(take spans: List<Span>) -> Timeline {
  var merged = List<Span>()
  for span in spans.sorted_by(span => span.from) {
    if edit merged.last() is some(last) and span.from <= last.to {
      last.to = max(last.to, span.to)
    } else {
      merged.push(span)
    }
  }

  Timeline { spans: merged }
}

// Whether this minute is at work, and when that next changes.
pub fn Timeline.state_at(self, at: Minute) -> (Bool, Minute) {
  span = @spans.get(@spans.partition_point(past => past.to <= at)) else return (false, end_of_time)
  if span.from <= at { (true, span.to) } else { (false, span.from) }
}

pub fn Timeline.first_end(self) -> Minute? { @spans.first()?.to }

// When new work can start, if this many minutes of other work come first.
pub fn Timeline.start_after(self, load: Size) -> Minute? {
  var left: Int = load
  for span in @spans {
    if left < span.to - span.from { return span.from + left }
    left -= span.to - span.from
  }

  none
}

// The most minutes of other work that can come first, if new work is to start by this time. It's
// negative if no work can start by then.
pub fn Timeline.greatest_load(self, start_by: Minute) -> Int {
  var total = 0
  for span in @spans {
    if span.from > start_by { break }
    total += min(span.to, start_by + 1) - span.from
  }

  total - 1
}

// The last minute at which this much work can start, and still be done by `due`.
pub fn Timeline.latest_start(self, effort: Size, due: Minute) -> Minute? {
  var left: Int = effort
  for span in reverse @spans {
    if span.from >= due { continue }
    end = min(span.to, due)
    if left <= end - span.from { return end - left }
    left -= end - span.from
  }

  none
}

test "work skips the gaps" {
  timeline =
    Timeline.of([Span { from: 50, to: 60 }, Span { from: 10, to: 20 }, Span { from: 15, to: 30 }])
  expect timeline.start_after(19) == 29 and timeline.start_after(20) == 50
  expect timeline.start_after(30) is none
  expect timeline.state_at(29) == (true, 30) and timeline.state_at(30) == (false, 50)
  expect [9, 10, 29, 49, 50].map(by => timeline.greatest_load(by)) == [-1, 0, 19, 19, 20]
  expect timeline.latest_start(5, 55) == 50 and timeline.latest_start(6, 55) == 29
  expect timeline.latest_start(20, 40) == 10 and timeline.latest_start(21, 40) is none
}
