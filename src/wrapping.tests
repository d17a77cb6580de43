fn wrapped(columns: Size) -> Text {
  phrases: List<List<Run>> = ["3 ×8 → ", "bridge 4 → ", "51 ×4"].map(text => [Run { text }])
  lines_of(phrases, columns).map(line => line.map(run => run.text).join("")).join("|")
}

test wrapped {
  23 => "3 ×8 → bridge 4 → 51 ×4"
  22 => "3 ×8 → bridge 4 → |51 ×4"
  17 => "3 ×8 → bridge 4 → |51 ×4"
  16 => "3 ×8 → |bridge 4 → 51 ×4"
  0  => "3 ×8 → |bridge 4 → |51 ×4"
}
