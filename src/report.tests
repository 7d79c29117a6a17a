// The whole commands are tested in main.tests, but its generated calls have too few ranges for
// this.
test "a script can read both counts in the summary, however large" (poor: u16, better: u16) {
  poor_count = Int(poor) * each(1, 16)
  verdicts = List.filled(poor_count, Verdict.wastes) + List.filled(better, Verdict.does_better)
  counts = summary_text(verdicts).words().filter_map(word => word.trim_suffix(".").parse_digits(10))
  expect counts.map(count => Int(count))
    == if verdicts.is_empty() { [] } else { [verdicts.size, poor_count] }
}
