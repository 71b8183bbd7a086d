// Which of two plans hands over sooner. Their last handovers are compared, then the ones before
// those, and so on. No other order would still be right once some of the windows have opened, and
// those handovers could all start now.
//
// The search goes back a day at a time, with a plan for each placing. Many of those plans start
// their handovers at the same times, so each such *timing* is stored once, and known by an id.

// Where some days' handovers come among those of every placing's plan. The soonest is 0.
data Rank { from_soonest: Int }
Rank is Ordered

// `today` has the latest first.
data Timing { later_days: Rank, today: List<Moment> }
Timing is Ordered

// It says nothing about which timing is sooner, and lasts only until `finish_day`.
pub type TimingId { position: u32 }

// To begin with, no plan has any handovers.
pub const no_handovers = TimingId { position: 0 }

pub type Timings {
  pub by_placing: List<TimingId>,
  known: List<Timing> = [Timing { later_days: Rank { from_soonest: 0 }, today: [] }],
  with_start: Map<(TimingId, Moment), TimingId> = Map(),  // A timing, with one more handover today.
}

pub fn Timings.new(placing_count: Int) -> Timings {
  Timings { by_placing: List.filled(placing_count, no_handovers) }
}

// A plan that has a known timing, and more handovers today at these times, with the latest first.
pub data Draft { timing: TimingId, starts: [Moment] }

// It's inline since the search calls it for nearly every placing.
pub inline fn Timings.id_of(edit self, draft: Draft) -> TimingId {
  var id = draft.timing
  for start in draft.starts {
    id = @with_start.get_or_insert_by((id, start), () => {
      Timing { later_days, today } = @known[id.position]
      @known.push(Timing { later_days, today: (today + [start]).sorted().reversed() })
      TimingId { position: u32(@known.size - 1) }
    })
  }

  id
}

pub fn Timings.is_as_soon(edit self, draft: Draft, other: Draft) -> Bool {
  // These settle nearly every tie, and are much quicker.
  if draft.timing == other.timing { return draft.starts <= other.starts }

  rank = @known[draft.timing.position].later_days
  other_rank = @known[other.timing.position].later_days
  if rank != other_rank { return rank < other_rank }

  (id, other_id) = (@id_of(draft), @id_of(other))
  @known[id.position] <= @known[other_id.position]
}

// Goes back to the day before, so today becomes one of the later days. Each timing that some
// placing has is replaced by one that has just its rank, and the rest are dropped.
pub fn Timings.finish_day(edit self) {
  soonest_first = @positions_in_use()
  var ranked = List<Timing>(), new_ids = List.filled(@known.size, no_handovers)
  for index, position in soonest_first {
    if index == 0 or @known[position] != @known[soonest_first[index - 1]] {
      ranked.push(Timing { later_days: Rank { from_soonest: ranked.size }, today: [] })
    }

    new_ids[position] = TimingId { position: u32(ranked.size - 1) }
  }

  for edit id in @by_placing { id = new_ids[id.position] }
  @known = ranked
  @with_start.clear()
}

// The positions of the timings that some placing has, with the soonest first.
fn Timings.positions_in_use(self) -> List<Int> {
  var is_used = List.filled(@known.size, false)
  for id in @by_placing { is_used[id.position] = true }

  var positions =
    List.filled_by(@known.size, position => position).filter(position => is_used[position])
  positions.sort_with((a, b) => @known[a] < @known[b])
  positions
}
