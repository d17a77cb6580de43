const suggestions: List<Text> = ["3", "51", "441"]

// What she sees as she presses one arrow five times.
fn seen_from(text: Str, direction: Direction) -> Text {
  var field = Field.new(text), seen = List<Text>()
  for _ in 0..5 {
    field.browse(suggestions, direction)
    seen.push(field.text)
  }

  seen.join("|")
}

test seen_from {
  "531", :next     => "3|51|441|531|3"
  "531", :previous => "441|51|3|531|441"
  "51", :next      => "441|3|51|441|3"
  "51 ", :next     => "3|51|441|51 |3"
  " ", :next       => "3|51|441| |3"
  "", :next        => "3|51|441|3|51"
  "", :previous    => "441|51|3|441|51"
}

test "a suggestion that she typed is still hers when it's no longer suggested" {
  var field = Field.new("51")
  field.browse(suggestions, :next)
  others: List<Text> = each([], ["4", "53"])
  field.browse(others, :previous)
  expect field.text == "51"
}

test "an edit replaces her text, even if it leaves a suggestion" {
  var field = Field.new("531")
  field.browse(suggestions, :next)
  field.retype("33")
  field.retype("3")
  field.browse(suggestions, :previous)
  expect field.text == "441"
}
