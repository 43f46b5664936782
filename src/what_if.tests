import ./exhibition

const example: [u8] = embed "../examples/print-room.json"

// Returns the day that it comes down, or the reason that it can't go up.
fn asked(object: Str, case: Str, up: Str) -> Text {
  found = deadline(exhibition.read(example), object, case, Date.read(up)) catch e { return "{e}" }
  "{found.ending.name} {found.down}"
}

test asked {
  "Harbor at Dawn", "Watercolors", "" => "closed_day 2027-05-31"
  "Silk Robe", "Textiles", ""         => "closed_day 2027-07-05"
  "Silk Robe", "Watercolors", ""      => "closed_day 2027-06-14"
  "Sampler", "Textiles", "2027-08-04" => "end_of_plan 2028-02-28"
  "Sampler", "Textiles", "2027-08-03" => "the object hasn't had its rest by that day"
  "Sampler", "Textiles", "2028-02-29" => "that day isn't in the plan"
  "Shawl", "Textiles", ""             => `no object is named "Shawl"`
  "Sampler", "Maps", ""               => `no case is named "Maps"`
}

test "an object that's up can't be asked about in another case, or from another day" {
  (case, up) = each(("Textiles", ""), ("Watercolors", "2027-03-08"))
  expect asked("Harbor at Dawn", case, up) == Refusal.already_showing.message
}

test "an object with too little allowance for one day has no deadline" {
  room = exhibition.read(example.utf8_lossy().replace("36000", "199"))
  expect deadline(room, "Silk Robe", "Textiles") fails Refusal.nothing_left
}
