// Well-known patterns, to suggest to the player.

pub data Trick { balls: Int, digits: Text, name: Text = "" }

pub const tricks: List<Trick> = [
  Trick { balls: 2, digits: "31", name: "shower" },
  Trick { balls: 2, digits: "40", name: "two in one hand" },
  Trick { balls: 2, digits: "501" },
  Trick { balls: 3, digits: "3", name: "cascade" },
  Trick { balls: 3, digits: "51", name: "shower" },
  Trick { balls: 3, digits: "441", name: "half box" },
  Trick { balls: 3, digits: "531" },
  Trick { balls: 3, digits: "50505", name: "snake" },
  Trick { balls: 3, digits: "801" },
  Trick { balls: 4, digits: "4", name: "fountain" },
  Trick { balls: 4, digits: "53", name: "half shower" },
  Trick { balls: 4, digits: "71", name: "shower" },
  Trick { balls: 4, digits: "534" },
  Trick { balls: 4, digits: "741" },
  Trick { balls: 5, digits: "5", name: "cascade" },
  Trick { balls: 5, digits: "91", name: "shower" },
  Trick { balls: 5, digits: "744" },
  Trick { balls: 5, digits: "97531" },
]

// Returns "" for a pattern that has no name here.
pub fn name_of(digits: Str) -> Str {
  if tricks.first_where(trick => trick.digits == digits) is some(trick) { trick.name } else { "" }
}
