import ./samples { staff_heading }

fn refusal(text: Str) -> Text {
  _ = parse(text) catch e { return e.message }
  "accepted"
}

test "a spreadsheet's export, with its own columns, order and blank rows" {
  text = "\u{feff}Does,Phone, Groomer ,End,Start\r\n"
    + " TABLE ,1, Mary Ann ,5pm,1:00:00 PM\r\n,,,,\r\n"
    + "Bath,2,Bea,12:00,9am\r\n"
    + ",1,MARY  ann\u{200b},13:00,9:00\r\n"
  expect parse(text) == [
    Groomer {
      name: "Mary Ann",
      key: "mary ann",
      shifts: [
        Shift { start: 540, end: 780, does: :both },
        Shift { start: 780, end: 1020, does: :tables },
      ],
    },
    Groomer { name: "Bea", key: "bea", shifts: [Shift { start: 540, end: 720, does: :baths }] },
  ]
}

test "punctuation makes a groomer's name different, as it does a pet's" {
  expect parse("{staff_heading}Ann B,9:00,12:00,\nAnn B.,9:00,12:00,").size == 2
}

expect parse(staff_heading).is_empty()

test "a mistake is refused with its line and any name" {
  (row, message) = each(
    (" \u{200b},9:00,12:00,", "the groomer has no name"),
    ("Cy,9,12:00,", "Cy's start must be a time, such as 9:30, 14:00 or 2:00 pm"),
    ("Cy,9:00,,", "Cy's end must be a time, such as 9:30, 14:00 or 2:00 pm"),
    ("Cy,9:00,9:00,", "Cy's end at 09:00 isn't after the start at 09:00"),
    ("Cy,9:00,5:00,", "Cy's end at 05:00 isn't after the start at 09:00"),
    (
      "Cy,9:00,12:00,{each("dry", "both", "baths", "-", "bath; table")}",
      "what Cy does must be bath, table, or blank for both",
    ),
    ("ANN,11:59,15:00,bath", "Ann's shifts 09:00-12:00 and 11:59-15:00 overlap"),
  )
  expect refusal("{staff_heading}Ann,9:00,12:00,table\n{row}") == "line 3: {message}"
}

test "a missing column or cell isn't taken for a blank one" {
  expect refusal("groomer,start,end\nAnn,9:00,12:00") == "the first line lacks these columns: does"
  expect refusal("{staff_heading}Ann,9:00,12:00").starts_with("line 2: ")
}

test "stray quotes can't hide a shift" {
  expect refusal("groomer,start,end,does,note\nAnn,9:00,12:00,,\"\nCy,9:00,12:00,,\"")
    == "line 2: a quoted cell runs on into the next row, so look for a stray quote"
}

type Hour = Int where 0 <= it <= 11
type Hours = Int where 1 <= it <= 3
type Who = ann | bea | cy
data Row { who: Who, is_upper: Bool, start: Hour, hours: Hours, does: Duty }
type Rows = List<Row> where it.size <= 6

test "every shift is read, unless a groomer is down for one hour twice" (rows: Rows) {
  var text: Text = staff_heading, worked = Set<(Who, Int)>(), people = List<Who>()
  for index, row in rows {
    name = if row.is_upper { row.who.name.upper_ascii() } else { row.who.name }
    text += "{name},{row.start}:00,{row.start + row.hours}:00,{row.does.word}\n"
    people.push_unique(row.who)
    for hour in row.start..row.start + row.hours {
      if worked.add((row.who, hour)) { continue }
      expect refusal(text).starts_with("line {index + 2}: ") and refusal(text).ends_with("overlap")
      return
    }
  }

  groomers = parse(text)
  expect groomers.size == people.size
  for index, who in people {
    expect groomers[index].key == who.name
    expect groomers[index].shifts
      == rows.filter(row => row.who == who).sorted_by(row => row.start).map(row => Shift {
        start: row.start * 60,
        end: (row.start + row.hours) * 60,
        does: row.does,
      })
  }
}
