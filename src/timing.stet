// Which of two plans hands over sooner. Their last handovers are compared, then the ones before
// those, and so on. No other order would still be right once some of the windows have opened, and
// those handovers could all start now.
//
// The search goes back a day at a time, with a plan for each placing. Many of those plans start
// their handovers at the same times, so each such *timing* is stored once, and known by a number.

// `later` ranks the handovers of the days after this one. `today` has the latest first.
data Timing { later: Int, today: List<Moment> }
Timing is Ordered

pub type Timings {
  pub by_placing: List<u32>,
  known: List<Timing> = [Timing { later: 0, today: [] }],
  added: Map<(u32, Moment), u32> = Map(),
}

// To begin with, no plan has any handovers.
pub fn Timings.new(placing_count: Int) -> Timings {
  Timings { by_placing: List.filled(placing_count, u32(0)) }
}

// A plan that has a known timing, and more handovers today at these times, with the latest first.
pub data Draft { timing: u32, starts: [Moment] }

pub fn Timings.number_of(edit self, draft: Draft) -> u32 {
  var number = draft.timing
  for start in draft.starts {
    number = @added.get_or_insert_by((number, start), () => {
      Timing { later, today } = @known[number]
      @known.push(Timing { later, today: (today + [start]).sorted().reversed() })
      u32(@known.size - 1)
    })
  }

  number
}

pub fn Timings.is_as_soon(edit self, draft: Draft, other: Draft) -> Bool {
  // These settle nearly every tie, and are much quicker.
  if draft.timing == other.timing { return draft.starts <= other.starts }

  (later, others_later) = (@known[draft.timing].later, @known[other.timing].later)
  if later != others_later { return later < others_later }

  (number, others) = (@number_of(draft), @number_of(other))
  @known[number] <= @known[others]
}

// Goes back to the day before. Only the timings that some placing has are kept, with new numbers.
pub fn Timings.finish_day(edit self) {
  var is_used = List.filled(@known.size, false)
  for number in @by_placing { is_used[number] = true }

  var soonest_first =
    List.filled_by(@known.size, number => number).filter(number => is_used[number])
  soonest_first.sort_with((a, b) => @known[a] < @known[b])

  var ranks = List.filled(@known.size, u32(0)), rank = 0
  for index, number in soonest_first {
    if index > 0 and @known[number] != @known[soonest_first[index - 1]] { rank += 1 }
    ranks[number] = u32(rank)
  }

  for edit number in @by_placing { number = ranks[number] }
  @known = List.filled_by(rank + 1, later => Timing { later, today: [] })
  @added.clear()
}
