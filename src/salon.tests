fn refusal(text: Str) -> Text {
  _ = parse(text) catch e { return e.message }
  "accepted"
}

fn with_rooms(rooms: Str) -> Text { `{"sanitation_minutes": 15, "rooms": [` + rooms + "]}" }

test "stations keep their kind and their room" {
  text = with_rooms(
    `{"name": "Wet", "tubs": ["A"], "dryers": ["B"]}, {"name": "Dry", "tables": ["A"], "kennels": ["C"]}`
  )
  expect parse(text) == Salon {
    sanitation: 15,
    rooms: ["Wet", "Dry"],
    stations: [
      Station { name: "A", kind: :tub, room: 0 },
      Station { name: "B", kind: :dryer, room: 0 },
      Station { name: "A", kind: :grooming, room: 1 },
      Station { name: "C", kind: :kennel, room: 1 },
    ],
  }
}

test "names that a timetable couldn't tell apart are refused" {
  expect refusal(with_rooms(`{"name": "Wet"}, {"name": "wet "}`)) == `two rooms are named "wet "`
  expect refusal(with_rooms(`{"name": "Wet", "tubs": ["A"], "kennels": ["a"]}`))
    == `two stations in Wet are named "a"`
  expect refusal(with_rooms(`{"name": " "}`)) == `line 1: "rooms[0].name": can't be blank`
}

test "the sanitation time has to be stated" {
  expect refusal(`{"rooms": []}`) == `line 1: "sanitation_minutes": is needed`
  expect refusal(`{"sanitation_minutes": -1, "rooms": []}`)
    == `line 1: "sanitation_minutes": must be 0 to 1440`
}

test "a misspelled field is refused" {
  expect refusal(with_rooms(`{"name": "Wet", "kenels": ["A"]}`)).contains("kenels")
}

test "a syntax error is reported with its line" {
  expect refusal(with_rooms("\n\n,")).starts_with("line 3: ")
}
