// The terms that claims about a report use.

part of report

// No error is above the report's, which is that of the item it names, and of none before that one.
pub spec fn is_report_on(report: Report, errors: [F64]) -> Bool {
  at = report.worst_index else return errors.is_empty() and report.worst_error == 0.0
  at < errors.size and identical(errors[at], report.worst_error) and every i, error in errors {
    not (error > errors[at]) and (i >= at or error != errors[at])
  }
}
