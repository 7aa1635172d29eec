test "a hold gives back the cause that it was made for" (scan: Scan, name: Word, outcome: Outcome) {
  operation = each<Word>(name, "visit", "misfiled")
  cause = each<Cause>(
    :result(:work(operation, outcome)),
    :result(:malformed("{operation} PASS misfiled")),
    :result(:malformed("{operation} {operation} pass misfiled")),
    :result(:malformed("{"x".repeat(65)} pass misfiled")),
    :misfiled_result(operation, outcome),
    :misfiled_visit,
  )
  expect Hold(scan, cause).cause() == cause
}
