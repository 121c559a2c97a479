fn refusal(text: Str) -> Text {
  _ = parse(text) catch e { return e.message }
  "accepted"
}

fn with_rooms(rooms: Str) -> Text { `{"sanitation_minutes": 15, "rooms": [` + rooms + "]}" }

test "stations keep their kind and their room" {
  text = with_rooms(
    `{"name": "Wet", "tubs": ["A"], "dryers": ["B"]}, {"name": "Dry", "tables": ["A"], "kennels": ["C"]}`
  )
  expect parse(text) == Salon {
    sanitation: 15,
    rooms: ["Wet", "Dry"],
    stations: [
      Station { name: "A", kind: :tub, room: 0 },
      Station { name: "B", kind: :dryer, room: 0 },
      Station { name: "A", kind: :grooming, room: 1 },
      Station { name: "C", kind: :kennel, room: 1 },
    ],
  }
}

test "names that a timetable couldn't tell apart are refused" {
  expect refusal(with_rooms(`{"name": "Wet"}, {"name": "wet "}`)) == `two rooms are named "wet "`
  expect refusal(with_rooms(`{"name": "Wet", "tubs": ["A"], "kennels": ["a"]}`))
    == `two stations in Wet are named "a"`
  expect refusal(with_rooms(`{"name": " "}`)) == `line 1: "rooms[0].name": can't be blank`
}

test "a room isn't taken for two because of a slip in its spacing" {
  expect refusal(with_rooms(`{"name": "Wash room"}, {"name": "Wash  room"}`))
    == `two rooms are named "Wash  room"`
}

test "the sanitation time has to be stated" {
  expect refusal(`{"rooms": []}`) == `line 1: "sanitation_minutes": is needed`
  expect refusal(`{"sanitation_minutes": -1, "rooms": []}`)
    == `line 1: "sanitation_minutes": must be 0 to 1440`
}

test "a misspelled field is refused" {
  expect refusal(with_rooms(`{"name": "Wet", "kenels": ["A"]}`)).contains("kenels")
}

test "a syntax error is reported with its line" {
  expect refusal(with_rooms("\n\n,")).starts_with("line 3: ")
}

test "a field that's given twice is refused" {
  expect refusal(with_rooms(`{"name": "Wet", "tubs": ["A"], "tubs": []}`)).contains("appears twice")
}

type Count = Int where 0 <= it <= 3

test "every station is read, in its own room" (sanitation: Minutes, counts: List<[Count; 4]>) {
  fields = [("tubs", Kind.tub), ("dryers", :dryer), ("tables", :grooming), ("kennels", :kennel)]
  var entries = List<Text>(), stations = List<Station>()
  for room, in_room in counts {
    var entry = `"name": ` + "\"R{room}\""
    for index, (field, kind) in fields {
      names: List<Text> = List.filled_by(in_room[index], number => "{field} {number}")
      entry += ", \"{field}\": [{names.map(name => "\"{name}\"").join(", ")}]"
      stations.append(names.map(name => Station { name, kind, room }))
    }

    entries.push("\{{entry}}")
  }

  rooms: List<Text> = List.filled_by(counts.size, room => "R{room}")
  expect parse("\{\"sanitation_minutes\": {sanitation}, \"rooms\": [{entries.join(", ")}]}")
    == Salon { sanitation, rooms, stations }
}
