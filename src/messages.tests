import ./helpers { problem_in }
import ./toy { Toy, left, right }

fn explain(text: Str) -> Text { for_problem("", problem_in(text)).text }

test "the explanation names each throw that lands on the beat" {
  expect explain("34") == "Collision: the 4 on beat 2 and the 3 on beat 3 both land on beat 6."
  expect explain("543")
    == "Collision: the 5 on beat 1, the 4 on beat 2 and the 3 on beat 3 all land on beat 6."
  expect explain("10")
    == "Collision: the 1 on beat 1 lands on beat 2, where the 0 needs an empty hand."
}

test "a low throw that collides sooner is explained, and not a high one before it" {
  expect explain("921") == "Collision: the 2 on beat 2 and the 1 on beat 3 both land on beat 4."
}

test "a run's collision is supposed, however many throws it has" {
  expect explain_run_problem(:not_a_pattern(problem_in("543")))
    == "This run can't repeat. If it started again on beat 4, the 5 on beat 1, "
      + "the 4 on beat 2 and the 3 on beat 3 would all land on beat 6."
}

test "the status line says what's thrown next, and who chose it" {
  var toy = Toy.juggling("3")
  expect toy.press("8{left}").contains("Beat 1: A goes to beat 9 with an 8, as you chose.")
  expect toy.press("p504\r{right}").contains("Beat 2: no ball lands, so the hand rests with a 0.")

  _ = toy.press("p3\rb51\r")
  expect toy.press(right.repeat(7))
    .contains("Beat 9: C goes to beat 13 with a 4, as part of a bridge.")
}
