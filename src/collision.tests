import ./pattern { Pattern }

fn problem_in(text: Str) -> Problem {
  _ = Pattern.parse(text) catch problem { return problem }
  panic("{text} is a pattern")
}

test "the explanation names each throw that lands on the beat" {
  expect explain(problem_in("34"))
    == "Collision: the 4 on beat 2 and the 3 on beat 3 both land on beat 6."
  expect explain(problem_in("543"))
    == "Collision: the 5 on beat 1, the 4 on beat 2 and the 3 on beat 3 all land on beat 6."
  expect explain(problem_in("10"))
    == "Collision: the 1 on beat 1 lands on beat 2, where the 0 needs an empty hand."
}

// Returns the picture's three rows of text, and its highlighted throws.
fn picture_of(text: Str) -> (List<Text>, Text) {
  :collides(throws, collisions) = problem_in(text) else panic("{text} isn't digits")
  var frame = Frame.new((60, 10))
  draw(edit frame, throws, collisions)
  highlighted = frame.runs()[8].filter(run => run.style.reverse).map(run => run.text).join("")
  (frame.text().lines()[7..].map(line => "{line.trim_end()}"), highlighted.words().list().join(" "))
}

test "the picture marks the colliding throws, and the beat where they land" {
  (rows, highlighted) = picture_of("3343")
  expect rows == [
    "lands                           ╳",
    "throw   3   3   4   3   3   3   4   3   3   3   4   3   3",
    " beat   1   2   3   4   5   6   7   8   9  10  11  12  13",
  ]
  expect highlighted == "4 3"
}

test "a collision far into a long pattern is brought into view" {
  (rows, highlighted) = picture_of("{"3".repeat(100)}43")
  expect rows[0].contains("╳") and rows[2].contains("101 102") and highlighted == "4 3"
}
