import ./fit { fit_of }

// The interval reaches zero once the standard error is just over half of 0.98 eV.
expect interval_warning(fit_of(0.98, 0.4999)) is none
expect interval_warning(fit_of(0.98, each(0.5001, F64.infinity(), F64.nan()))) is not none

test "the units still running are added up exactly, however many there are" {
  log = FailureLog.of("125, 10, 9223372036854775807\n".repeat(2))
  expect describe_log(log)
    == "Lines: 2 used, 0 rejected\nUnits: 2 failed, 18446744073709551614 still running\n"
}

test "the units that failed are added up exactly, however many there are" {
  log = FailureLog.of("125, 10, 0, 9223372036854775807 failed since 0\n".repeat(2) + "125, 10, 3\n")
  expect describe_log(log)
    == "Lines: 3 used, 0 rejected\nUnits: 18446744073709551615 failed, 3 still running\n"
}
