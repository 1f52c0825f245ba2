// The rule that reports on adjoining periods add up. Nothing here runs.

import /counts { Kind, starts, times }
import /history { History }
import /reading { pump_count }
import /report { Query, Report }

spec fn add_up_to(early: Report, late: Report, whole: Report) -> Bool {
  early.good + late.good == whole.good
    and early.flagged + late.flagged == whole.flagged
    and early.no_level + late.no_level == whole.no_level
    and early.watched.size == late.watched.size == whole.watched.size
    and every i in 0..whole.watched.size {
      early.watched[i].above + late.watched[i].above == whole.watched[i].above
        and early.watched[i].below + late.watched[i].below == whole.watched[i].below
    }
    and every pump in 0..pump_count {
      early.pump_times[pump] + late.pump_times[pump] == whole.pump_times[pump]
        and early.pump_starts[pump] + late.pump_starts[pump] == whole.pump_starts[pump]
    }
}

// Two adjoining periods' counts add up to those of the whole.
pub proof fn counts_add_up(history: History, query: Query, middle: Int) {
  require query.start <= middle <= query.end and Int.min_value() <= middle <= Int.max_value()
  claim add_up_to(
    history.report(Query { ..query, end: middle }),
    history.report(Query { ..query, start: middle }),
    history.report(query),
  )

  prove every kind: Kind {
    times(history.points, query.bad_flags, kind, query.start, query.end)
      == times(history.points, query.bad_flags, kind, query.start, middle)
        + times(history.points, query.bad_flags, kind, middle, query.end)
  }

  prove every pump in 0..pump_count {
    starts(history.points, pump, query.start, query.end)
      == starts(history.points, pump, query.start, middle)
        + starts(history.points, pump, middle, query.end)
  }
}
