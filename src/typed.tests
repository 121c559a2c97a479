import ./appointments
import ./salon
import ./samples { heading }

table Spacing | text: Str {
  space       | " "
  spaces      | "  "
  no_break    | "\u{a0}"
  wide        | "\u{3000}"
  zero_width  | " \u{200b}"
  soft_hyphen | "\u{ad} "
}

type Label = a | b | b_plus
data TypedName { label: Label, spacing: [Spacing; 3], is_upper: Bool }

fn TypedName.text(self) -> Text {
  first = if @is_upper { "NO" } else { "No" }
  last = @label.name.replace("_plus", "+")
  "{@spacing[0].text}{first}{@spacing[1].text}{last}{@spacing[2].text}"
}

test "two names are refused just if they read the same" (first: TypedName, second: TypedName) {
  (a, b) = (first.text(), second.text())
  (rooms, rows) = each(
    ("\{\"name\": \"{a}\"}, \{\"name\": \"{b}\"}", ""),
    ("\{\"name\": \"Wash\", \"tubs\": [\"{a}\", \"{b}\"]}", ""),
    ("", "{a},dog,9:00,10:00,,,,,\n{b},dog,9:00,10:00,,,,,"),
  )
  var is_refused = false
  _ = salon.parse("\{\"sanitation_minutes\": 0, \"rooms\": [{rooms}]}") catch _ {
    is_refused = true
  }

  _ = appointments.parse(heading + rows) catch _ { is_refused = true }
  expect is_refused == (first.label == second.label)
}
