fn error_in(source: Str) -> Text {
  _ = parse(source) catch e { return "{e.line}:{e.column}: {e.message}" }
  "no error"
}

test "a file with every kind of statement" {
  file = parse("""
    # A comment.
    measurements temperature,
      voltage
    max gap 90s
    measurements fan

    alarm hot
      when temperature > 80
      for 1h30m
      clear when temperature < 75
    alarm still when fan == 0 # The end.
    """)

  expect file.declared.map(name => name.text) == ["temperature", "voltage", "fan"]
  expect file.used == [:column("temperature"), :column("fan")] and file.mentions.size == 3
  expect file.max_gaps.map(gap => gap.value) == [90s]
  expect file.alarms.map(alarm => (alarm.name.text, alarm.hold, alarm.clear is not none))
    == [("hot", 90m, true), ("still", 0s, false)]
}

test "a length of time needs a unit, and can't be negative" {
  (text, found) = each(("10", "10"), ("10 m", "10"), ("-5m", "-"), ("1M", "1M"), ("soon", "soon"))
  expect error_in("alarm a when t > 1\nfor {text}")
    == "2:5: expected a length of time such as 30s, 10m or 1h30m, but found `{found}`"
}

test "an alarm may have a hold time, a clearing time, both or neither" {
  (hold_text, hold) = each(("", 0s), ("for 30m", 30m))
  (clearing_text, clearing_time) = each(("", 0s), ("for 0s", 0s), ("for 7m30s", 450s))
  file = parse("alarm a when t > 1 {hold_text} clear when t < 0 {clearing_text} max gap 1m")
  expect file.alarms is [alarm] and alarm.hold == hold and alarm.clearing_time == clearing_time
}

test "a clearing time is written like a hold time" {
  (text, found) = each(("10", "`10`"), ("-5m", "`-`"), ("", "the end of the file"))
  expect error_in("alarm a when t > 1 clear when t < 0\nfor {text}")
    == "2:5: expected a length of time such as 30s, 10m or 1h30m, but found {found}"
}

test "a clearing time needs a `clear when`, and can't be repeated" {
  expect error_in("alarm a when t > 1\nclear for 5m") == "2:7: expected `when`, but found `for`"
  expect error_in(
    "alarm a when t > 1 {each("", "clear when t < 0")} for {each("0s", "1m")}\nfor 5m"
  ) == "2:1: expected `alarm`, `group`, `min peers`, `measurements` or `max gap`, but found `for`"
}

test "a missing or stray word is pointed out" {
  expect error_in("alarm when t > 1") == "1:7: expected the alarm's name, but found `when`"
  expect error_in("alarm a t > 1") == "1:9: expected `when`, but found `t`"
  expect error_in("alarm a when t > 1 clear t < 0") == "1:26: expected `when`, but found `t`"
  expect error_in("max 5m") == "1:5: expected `gap`, but found `5m`"
  expect error_in("measurements a,\nalarm")
    == "2:1: expected a measurement's name, but found `alarm`"
  expect error_in("alarm a when t > 1 && t < 5")
    == "1:20: expected `alarm`, `group`, `min peers`, `measurements` or `max gap`, but found `&`"
}

test "a listed inverter's name is all that's between its quotes" {
  file = parse(`group group "S #1", # "no"` + "\n" + `"S ""2""","""", " é, \ "`)
  expect file.groups is [group]
    and group.name.text == "group"
    and group.inverters.map(name => name.text) == ["S #1", `S "2"`, `"`, ` é, \ `]
}

test "any name on one line can be listed" (drawn: Text) {
  name = drawn.replace("\n", `"`)
  expect parse("group g \"{name.replace(`"`, `""`)}\"").groups[0].inverters[0].text == name
}

test "a group needs a name, and inverters that are each quoted within a line" {
  expect error_in(`group "A"`) == "1:7: expected the group's name, but found `\"`"
  expect error_in(`group for "A"`) == "1:7: expected the group's name, but found `for`"
  expect error_in("group g A") == "1:9: expected an inverter's name in quotes, but found `A`"
  expect error_in(`group g "A",`)
    == "1:13: expected an inverter's name in quotes, but found the end of the file"
  expect error_in("group g {each(`"A`, `"A""`, "\"A\nB\"")}")
    == "1:9: this quote isn't closed on its line"
}
