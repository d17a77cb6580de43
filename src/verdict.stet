// What a form makes of the text in its fields.
import ./app { Act, Form }
import ./layout { Message }
import ./messages
import ./notation { Mistake, read_routine }
import ./pattern { Pattern, Problem, digits }
import ./performance { Performance }
import ./picture { Picture }
import ./repertoire { Trick, tricks }
import ./routine { Routine }

// `act` is what Enter performs, if there's nothing wrong with the text.
pub data Verdict { message: Message, picture: Picture, act: Act? = none }

pub fn judge(form: Form) -> Verdict {
  match form {
    :pattern(field) => judge_pattern(field.text)
    :bridge(from, to) => judge_bridge(from.text, to.text)
    :routine(typed) => judge_routine(typed)
  }
}

fn judge_pattern(typed: Str) -> Verdict {
  pattern = Pattern.parse(typed) catch problem { return refuse_digits("", problem, tricks) }
  Verdict {
    message: messages.for_pattern(pattern),
    picture: :preview(Performance.new(pattern)),
    act: :pattern(pattern),
  }
}

fn judge_bridge(from: Str, to: Str) -> Verdict {
  first = Pattern.parse(from) catch problem { return refuse_digits("From: ", problem, tricks) }
  second = Pattern.parse(to) catch problem {
    return refuse_digits("To: ", problem, partners_of(first))
  }

  routine = Routine.between(first, second) else {
    message = messages.for_no_bridge(first, second)
    return Verdict { message, picture: :suggestions(partners_of(first)) }
  }

  Verdict {
    message: messages.for_bridges(routine.bridges[0], routine.bridges[1]),
    picture: :preview(after_first_pattern(routine)),
    act: :bridge(routine),
  }
}

fn judge_routine(typed: Str) -> Verdict {
  routine = read_routine(typed) catch mistake { return refuse_routine(mistake) }
  Verdict {
    message: messages.for_routine(routine),
    picture: :written_out(routine.sections(), after_first_pattern(routine)),
    act: :routine(routine, typed),
  }
}

fn refuse_digits(prefix: Str, problem: Problem, suggestions: [Trick]) -> Verdict {
  message = messages.for_problem(prefix, problem)
  Verdict { message, picture: picture_of(problem, suggestions) }
}

fn refuse_routine(mistake: Mistake) -> Verdict {
  message = messages.for_mistake(mistake)
  if mistake is :bad_pattern(_, problem) {
    Verdict { message, picture: picture_of(problem, tricks) }
  } else {
    Verdict { message, picture: :suggestions(tricks) }
  }
}

fn picture_of(problem: Problem, suggestions: [Trick]) -> Picture {
  match problem {
    :collides(throws, collisions) => :collision(throws, collisions)
    :empty | :not_a_digit(_) => :suggestions(suggestions)
  }
}

fn after_first_pattern(routine: Routine) -> Performance {
  var performance = Performance.of_routine(routine)
  for _ in 0..routine.sections()[0].beats() { performance.step() }

  performance
}

// Returns the other well-known patterns with as many balls as this one.
pub fn partners_of(pattern: Pattern) -> List<Trick> {
  (ball_count, own_digits) = (pattern.ball_count(), digits(pattern.throws))
  tricks.filter(trick => trick.balls == ball_count and trick.digits != own_digits)
}
