// Remembers what one detail of each member used to be, such as their minimum rest.
import server/store
import ./crew { CrewNumber }

// Under a person and a time is the value that they had until then. Since the last such time,
// they've had their present one.
pub type History<T: Copy + Owned> = store.Table<(CrewNumber, Moment), T>

// A change at that very moment counts.
pub fn value_at<T: Copy + Owned + Equal>(
  history: History<T>,
  number: CrewNumber,
  at: Moment,
  present: T,
) -> T {
  claim is_value_at(history, number, at, present, result)

  for row in history.all().under(number).after((number, at)) {
    invariant every until: Moment {
      if at < until and history.row((number, until)) is not none {
        _rest.rows_left().has((number, until))
      }
    }

    return row.value()
  }

  present
}

// Records that the person's value, which has been `present`, changes now.
pub fn record_change<T: Copy + Owned + Equal>(
  edit history: History<T>,
  number: CrewNumber,
  now: Moment,
  present: T,
) {
  // **Whatever they have from now on, what they had before now stays as it was.**
  claim every at: Moment {
    every value: T {
      if at < now and is_value_at(old history, number, at, present, value) {
        is_former_value_at(history, number, at, value)
      }
    }
  }

  claim not has_change_after(history, number, now) and history.row((number, now)) is not none
  claim every key: (CrewNumber, Moment) {
    if key.0 != number or key.1 < now { history.row(key) == (old history).row(key) }
  }

  former = value_at(history, number, now - 1us, present)

  // There are only later rows if the clock has been put back. This change overrides theirs.
  later = history.all().under(number).after((number, now)).keys()
  for done, key in later {
    invariant every other: (CrewNumber, Moment) {
      history.row(other) == if later[..done].has(other) { none } else { (old history).row(other) }
    }

    history.remove(key)
  }

  history.put((number, now), former)
}

pub spec fn is_value_at<T: Copy + Owned + Equal>(
  history: History<T>,
  number: CrewNumber,
  at: Moment,
  present: T,
  value: T,
) -> Bool {
  is_former_value_at(history, number, at, value)
    or (value == present and not has_change_after(history, number, at))
}

// Whether `value` is the one that the first change after `at` replaced.
spec fn is_former_value_at<T: Copy + Owned + Equal>(
  history: History<T>,
  number: CrewNumber,
  at: Moment,
  value: T,
) -> Bool {
  any until: Moment {
    at < until and history.row((number, until)) == value and every sooner: Moment {
      if at < sooner < until { history.row((number, sooner)) is none }
    }
  }
}

spec fn has_change_after<T: Copy + Owned + Equal>(
  history: History<T>,
  number: CrewNumber,
  at: Moment,
) -> Bool {
  any until: Moment { at < until and history.row((number, until)) is not none }
}
