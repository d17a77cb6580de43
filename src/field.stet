// A field whose arrows go through suggestions, and which holds on to her own text meanwhile.

pub type Field {
  // What the field shows.
  pub readonly text: Text,
  // What she last typed, or else what the form opened with.
  own: Text,
}
  // Only typing replaces her text.
  claim every method except [retype] { @own == old @own }

pub type Direction = next | previous

pub fn Field.new(text: Str) -> Field {
  claim result.text == text and result.own == text

  Field { text, own: text }
}

// Takes what's in the field after a key. One that left the text as it was isn't an edit.
pub fn Field.retype(edit self, text: Str) {
  claim @text == text and @own == if text == old @text { old @own } else { text }

  if text != @text { self = Field.new(text) }
}

// The suggestions may have changed since the last time, as To's do when From is edited. If the
// text is no longer among them, this goes to the first stop or the last.
pub fn Field.browse(edit self, suggestions: [Text], direction: Direction) {
  stops = @stops(suggestions)
  if stops.is_empty() { return }

  at = stops.find(@text)
  last = stops.size - 1
  @text = stops[
    match direction {
      :next => if at is some(here) and here < last { here + 1 } else { 0 }
      :previous => if at is some(here) and here > 0 { here - 1 } else { last }
    }
  ]
}

fn Field.stops(self, suggestions: [Text]) -> List<Text> {
  var stops = copy suggestions
  if not @own.is_empty() { stops.push_unique(@own) }
  stops
}

// From her own text, the opposite arrow always brings it back exactly. Only the prover reads this.
pub fn opposite_arrow_brings_it_back(text: Str, suggestions: [Text], first: Direction) -> Bool {
  require not text.is_empty()
  require every a in 0..suggestions.size, b in 0..a { suggestions[a] != suggestions[b] }
  claim result

  var field = Field.new(text)
  field.browse(suggestions, first)
  field.browse(suggestions, if first is :next { :previous } else { :next })
  field.text == text
}
