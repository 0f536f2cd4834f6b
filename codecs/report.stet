// Finds the worst error in a caller's own data.

must only panic explicitly

part specs/report

import ./problems { BadItem, BadValue }

// `worst_index` is the first item with that error. With no items it's none, and the error is 0.
pub data Report { worst_error: F64, worst_index: Size? }

pub fn measure<T>(items: [T], error_of: fn(T) -> F64 fails BadValue) -> Report fails BadItem {
  claim succeeds == every item in items { error_of(item) succeeds }
  claim if succeeds {
    (result.worst_index is none) == items.is_empty()
      and (not items.is_empty() or result.worst_error == 0.0)
      and every item in items { not (error_of(item) > result.worst_error) }
  }

  claim if succeeds and result.worst_index is some(at) {
    at < items.size
      and identical(error_of(items[at]), result.worst_error)
      and every earlier in 0..at { error_of(items[earlier]) != result.worst_error }
  }

  claim if fails BadItem { index, problem } {
    index < items.size
      and error_of(items[index]) fails reason
      and reason == problem
      and every earlier in 0..index { error_of(items[earlier]) succeeds }
  }

  var report = Report { worst_error: 0.0, worst_index: none }
  for index, item in items {
    error = error_of(item) catch problem { fail BadItem { index, problem } }
    if index == 0 or error > report.worst_error {
      report = Report { worst_error: error, worst_index: index }
    }
  }

  report
}
