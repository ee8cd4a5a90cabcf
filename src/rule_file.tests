fn error_in(source: Str) -> Text {
  _ = parse(source) catch e { return "{e.line}:{e.column}: {e.message}" }
  "no error"
}

test "a file with every kind of statement" {
  file = parse("""
    # A comment.
    measurements temperature,
      voltage
    max gap 90s
    measurements fan

    alarm hot
      when temperature > 80
      for 1h30m
      clear when temperature < 75
    alarm still when fan == 0 # The end.
    """)

  expect file.declared.map(name => name.text) == ["temperature", "voltage", "fan"]
  expect file.used == ["temperature", "fan"] and file.mentions.size == 3
  expect file.max_gaps.map(gap => gap.length) == [90s]
  expect file.alarms.map(alarm => (alarm.name.text, alarm.hold, alarm.clear is not none))
    == [("hot", 90m, true), ("still", 0s, false)]
}

test "a length of time needs a unit, and can't be negative" {
  (text, found) = each(("10", "10"), ("10 m", "10"), ("-5m", "-"), ("1M", "1M"), ("soon", "soon"))
  expect error_in("alarm a when t > 1\nfor {text}")
    == "2:5: expected a length of time such as 30s, 10m or 1h30m, but found `{found}`"
}

test "a missing or stray word is pointed out" {
  expect error_in("alarm when t > 1") == "1:7: expected the alarm's name, but found `when`"
  expect error_in("alarm a t > 1") == "1:9: expected `when`, but found `t`"
  expect error_in("alarm a when t > 1 clear t < 0") == "1:26: expected `when`, but found `t`"
  expect error_in("max 5m") == "1:5: expected `gap`, but found `5m`"
  expect error_in("measurements a,\nalarm")
    == "2:1: expected a measurement's name, but found `alarm`"
  expect error_in("alarm a when t > 1 && t < 5")
    == "1:20: expected `alarm`, `measurements` or `max gap`, but found `&`"
}
