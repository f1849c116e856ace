// Says where each slot's keys are, in one list that has all of its field's.

pub data Span { start: Size = 0, end: Size = 0 }

// The spans go by index in the pool. `total` is the size of the list.
pub type Spans { pub readonly all: List<Span>, pub readonly total: Size = 0 }
  claim every span in @all { span.start <= span.end <= @total }

pub fn Spans.new(slots: Size) -> Spans { Spans { all: List.filled(slots, Span {}) } }

// Gives a slot the keys that were added since the last call, which made the list this long.
pub fn Spans.extend_to(edit self, index: Size, total: Size) {
  require total >= @total

  @all[index] = Span { start: @total, end: total }
  @total = total
}
