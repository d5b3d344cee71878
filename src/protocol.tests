test "a malformed request is told why" {
  for (line, reason) in [
    ("", Rejection.unknown),
    ("shows", :unknown),
    ("SHOWS all", :args),
    ("SHOW orion 100", :args),
    ("SHOW orion 0 6", :bad),
    ("SHOW orion 1000001 6", :bad),
    ("SHOW orion 99999999999999999999 6", :bad),
    ("SHOW orion 100 0", :bad),
    ("SHOW orion 100 33", :bad),
    ("SHOW .. 100 6", :bad),
    ("SHOW -rf 100 6", :bad),
    ("SHOW a/b 100 6", :bad),
    ("SHOT orion intro 9 8 sky 1", :bad),
    ("SHOT orion intro -1 8 sky 1", :bad),
    ("SHOT orion intro 0 1000000 sky 1", :bad),
    ("SHOT orion intro 0 9 sky 0", :bad),
    ("SHOT orion intro 0 9 sky 9223372036854775808", :bad),
    ("EDIT orion intro 9 8 2", :bad),
    ("RETRY orion", :args),
    ("DONE 1 0 32", :bad),
    ("DONE 1 0 -1", :bad),
    ("FAIL 1", :args),
    ("FAIL 1 0 0", :args),
    ("FAIL x 0", :bad),
    ("FAIL 1 1000000", :bad),
    ("PREVIEW orion 9 8", :bad),
    ("STRETCHES orion 0", :bad),
    ("FAILED orion 0", :args),
    ("FAILED orion 9 8", :bad),
    ("PRIORITY orion", :args),
    ("PRIORITY orion 9 1", :args),
    ("PRIORITY orion 10", :bad),
    ("PRIORITY orion -1", :bad),
    ("PRIORITY orion 9 9 8", :bad),
    ("PRIORITIES orion 0 9", :args),
    ("ETA orion 0", :args),
    ("ETA orion 9 8", :bad),
  ] {
    expect rejection_of(line) == reason
  }
}

fn rejection_of(line: Str) -> Rejection? {
  _ = parse(line) catch reason { return reason }
  none
}
