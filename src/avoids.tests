fn entries(cell: Str) -> Text {
  pets = [Identity("Salt and Pepper", ["dog"]), Identity("Rex Smith", ["dog"])]
  parse(cell, pets).map(entry => entry.text).join("|")
}

test entries {
  "all"                    => "all"
  "cats and other animals" => "cats|all"
  "Small animals"          => "small animals"
  "not at all"             => "not at all|all"
  "all and Bo"             => "bo|all"
  "all: nervous"           => "nervous|all"
  "all-black cats"         => "black cats"
  "N/A"                    => ""
  "black and white cats"   => "black|white cats"
  "Salt and Pepper, or Bo" => "salt|pepper|bo|salt and pepper"
  "Rex/Smith"              => "rex|smith|rex smith"
}
