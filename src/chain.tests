fn place(rank: answers.Rank?) -> Answer { :found(Place { latitude: 1, longitude: 2, rank }) }

// Says what a row ends up with if it has to be at least as exact as a street.
fn outcome_for(chain: Chain) -> Text {
  given: List<(Text, Answer)> = [
    ("house", place(30)),
    ("road", place(26)),
    ("town", place(16)),
    ("somewhere", place(none)),
    ("nowhere", :no_match),
    ("junk", :rejected),
  ]
  known = Answers.of(given, ((address, answer)) => (address, answers.Recorded { answer }))
  match outcome_of(chain, :street, known) {
    :located(found) => "located by {found.fallback}"
    :too_coarse(found) => "too coarse at {found.fallback}"
    :unlocated(reason) => "{reason.name}"
  }
}

test "a row takes the first place that's good enough, and not the best" {
  expect outcome_for(["road", "house", "unanswered"]) == "located by 0"
  expect outcome_for(["", "nowhere", "junk", "town", "somewhere", "road"]) == "located by 5"
}

test "a row is pending at an unanswered address, whatever comes before or after it" {
  expect outcome_for([each("", "town", "junk"), "unanswered", "house"]) == "pending"
}

test "a row that runs out has the first place that it met" {
  expect outcome_for(["junk", "somewhere", "town", "nowhere"]) == "too coarse at 1"
}

test "a row that meets no place has the reason of its first address with words" {
  expect outcome_for(["", "junk", "nowhere"]) == "rejected"
  expect outcome_for(["", "nowhere", "junk"]) == "no_match"
}
