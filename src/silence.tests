// Calls that overlap a check, which in a scene only happens behind a backlog.

// Makes a check every five seconds, and returns whether m0 kept its run at each. It's never heard.
fn check_with(each_wait: [Duration?]) -> List<Bool> {
  var log = CallLog {}, now = MonotonicTime.distant_past() + 1h
  each_wait.map(waited => {
    now += 5s
    edit contact = log.by_machine.get_or_insert("m0", Contact {})
    contact.waiting = if waited is some(time) { [now - time] } else { [] }
    log.may_keep_run("m0", now - 2m, now)
  })
}

test "a call that arrives just before the check keeps the run for as long as it waits" {
  expect check_with([0s, 5s, 10s, 15s]) == [true, true, true, true]
}

test "calls that are promptly refused keep the run for just one more check" {
  expect check_with([1ms, 1ms]) == [true, false]
}

test "a refusal after a long wait leaves time for the call behind it, and no more" {
  expect check_with([60s, none, 1s, 6s]) == [true, true, true, true]
  expect check_with([60s, none, none]) == [true, true, false]
}
