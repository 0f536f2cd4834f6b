// Finds the worst error in a caller's own data.

must only panic explicitly

import ./problems { BadItem, BadValue }

// `worst_index` is the first item with that error. With no items it's none, and the error is 0.
pub data Report { worst_error: F64, worst_index: Size? }

// No error is above the report's, which is that of the item it names, and of none before that one.
pub spec fn is_report_on(report: Report, errors: [F64]) -> Bool {
  at = report.worst_index else return errors.is_empty() and report.worst_error == 0.0
  at < errors.size and identical(errors[at], report.worst_error) and every i, error in errors {
    not (error > errors[at]) and (i >= at or error != errors[at])
  }
}

pub fn measure<T>(items: [T], error_of: fn(T) -> F64 fails BadValue) -> Report fails BadItem {
  claim succeeds == every item in items { error_of(item) succeeds }
  claim if succeeds {
    (result.worst_index is none) == items.is_empty()
      and (not items.is_empty() or result.worst_error == 0.0)
      and every item in items { not (error_of(item) > result.worst_error) }
  }

  claim if succeeds and result.worst_index is some(at) {
    at < items.size
      and identical(error_of(items[at]), result.worst_error)
      and every earlier in 0..at { error_of(items[earlier]) != result.worst_error }
  }

  claim if fails BadItem { index, problem } {
    index < items.size
      and error_of(items[index]) fails reason
      and reason == problem
      and every earlier in 0..index { error_of(items[earlier]) succeeds }
  }

  var report = Report { worst_error: 0.0, worst_index: none }
  for index, item in items {
    error = error_of(item) catch problem { fail BadItem { index, problem } }
    if index == 0 or error > report.worst_error {
      report = Report { worst_error: error, worst_index: index }
    }
  }

  report
}
