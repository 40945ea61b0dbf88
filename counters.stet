// Sets of one replica's counters, of which summaries are made.

import ./seen { Run, Seen, Tag, cover }

// A run's first and last counter.
pub type Span = (Int, Int) where 1 <= it.0 <= it.1, "must have 1 <= first <= last"

// They're kept as the tags of a nameless replica. A summary names an identity once for any number
// of runs, so if each run had a copy of it, a message of a few megabytes could fill any memory.
pub type Counters { tags: Seen }
  claim every tag: Tag {
    if @tags.covers(tag) { tag.replica == "" }
  }

pub fn Counters.new() -> Counters {
  claim every counter: Int { not result.covers(counter) }

  Counters { tags: Seen.new() }
}

pub fn Counters.has(self, counter: Int) -> Bool {
  claim result == @covers(counter)

  @tags.has(Tag { replica: "", counter })
}

pub fn Counters.is_empty(self) -> Bool {
  claim result == every counter: Int { not @covers(counter) }

  @tags.last_counter("") == 0
}

// Returns the fewest spans that cover the counters, in ascending order.
pub fn Counters.spans(self) -> List<Span> {
  claim every counter: Int { @covers(counter) == is_in(counter, result) }
  claim are_apart(result)

  runs = @tags.runs()
  prove every run in runs {
    @tags.covers(Tag { replica: run.replica, counter: run.first })
  }

  runs.map(run => span_of(run))
}

// Returns the counters as runs of a replica's tags.
pub fn Counters.runs(self, replica: Str) -> List<Run> {
  claim every tag: Tag {
    cover(result, tag) == (tag.replica == replica and @covers(tag.counter))
  }

  @spans().map(span => run_from(replica, span))
}

pub fn Counters.add_all(edit self, spans: [Span]) {
  claim every counter: Int {
    @covers(counter) == ((old self).covers(counter) or is_in(counter, spans))
  }

  for span in spans { @add(span) }
}

fn Counters.add(edit self, span: Span) {
  claim every counter: Int {
    @covers(counter) == ((old self).covers(counter) or span.0 <= counter <= span.1)
  }

  @tags.add(run_from("", span))
}

// Returns the counters that are here, and aren't in `other`.
pub fn Counters.without(self, other: Counters) -> Counters {
  claim every counter: Int {
    result.covers(counter) == (@covers(counter) and not other.covers(counter))
  }

  var tags = copy @tags
  tags.remove_all(other.tags.runs())
  Counters { tags }
}

pub fn span_of(run: Run) -> Span { (run.first, run.last) }

fn run_from(replica: Str, span: Span) -> Run { Run { replica, first: span.0, last: span.1 } }

pub spec fn Counters.covers(self, counter: Int) -> Bool {
  opaque
  1 <= counter <= Int.max_value() and @tags.covers(Tag { replica: "", counter })
}

pub spec fn is_in(counter: Int, spans: [Span]) -> Bool {
  opaque
  any span in spans { span.0 <= counter <= span.1 }
}

// Whether the spans are in ascending order, and no two overlap or touch. It's what `seen.are_apart`
// says of runs, which name a replica where spans don't.
pub spec fn are_apart(spans: [Span]) -> Bool {
  opaque
  every later in 0..spans.size {
    every earlier in 0..later { spans[earlier].1 + 1 < spans[later].0 }
  }
}
