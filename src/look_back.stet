// How far back from now the stored rows are read. A shift or an absence is read if it ended no
// longer ago than this, and so is everything that's still to come.
//
// Two readers aren't here. deserted.stet follows a stretch of shifts back as far as it has to, and
// stored_facts.stet reads who has parted with a key in the last half hour.
import ./rota { callout_length, leeway, longest_shift }

pub data LookBack { shifts: Duration, absences: Duration }

// A duty stays in the plan for a while after its time, so its shifts have to. Any absence from one
// of those says when its person came in, which decides between equal plans.
pub const for_plan = LookBack { shifts: leeway, absences: leeway + longest_shift }
claim for_plan == LookBack { shifts: 30m, absences: 24h + 30m }

// A call-out for a closing begins before its duty, and is judged by all that happened since then.
pub const for_callouts = LookBack {
  shifts: for_plan.shifts + callout_length,
  absences: for_plan.absences + callout_length,
}

claim for_callouts == LookBack { shifts: 45m, absences: 24h + 45m }

// For this long, a row still counts towards its quota, and an absence or a call-out is listed.
pub const for_current_rows = leeway
claim for_current_rows == 30m

// A shift that's running late has to be found to be changed, after the plan has finished with it.
pub const for_shift_list = 24h
