fn shown(text: Str) -> List<Text> {
  statements = split("in", text) catch report { return [report.text()] }
  statements.map(statement => statement.words.map(word => word.text).join("|"))
}

test "commas and colons are words, except inside a time" {
  expect shown("zone Radio1:+01:00,x: 7") == ["zone|Radio1|:|+01:00|,|x|:|7"]
}

test "quotes keep spaces and punctuation" {
  expect shown(`program "Новости, #1": daily # why`) == ["program|Новости, #1|:|daily"]
}

test "indented lines continue a statement, past blank lines and comments" {
  expect shown("\u{feff}a\r\n\r\n# note\r\n\tb\r\n  c\r\nd") == ["a|b|c", "d"]
}

test "lines that can't be cut into words" {
  expect shown("a\nb \"c") == ["in:2: a quote isn't closed"]
  expect shown("a\u{1b}[2J") == ["in:1: this line has a control character"]
  expect shown(" a")
    == ["in:1: this line is indented, but there's no line above for it to continue"]
}

test "keywords ignore case and are never in quotes, and a report has its word's line" {
  var statement = copy split("in", "Old Clock\n  \"daily\"")[0]
  expect not statement.eat("old time")
  expect statement.eat("old clock")
  expect not statement.eat("daily")
  expect statement.expected("days").text() == "in:2: expected days, but found \"daily\""
  expect statement.name("a name") == "daily"
  expect statement.expected("days").text() == "in:2: expected days, but the statement ends"
}
