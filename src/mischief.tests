import ./samples { tricks }

test "a trick reads back from its text" (trick: Trick) { expect Trick.read("{trick}") == trick }

expect Trick.read("delay receiver 2 by 5") == Trick { side: :receiver, note: 2, harm: :delay(5) }

test "other phrases aren't tricks" {
  expect Trick.read(each("", "lose sender", "lose postman 1", "forge sender 1")) is none
  expect Trick.read("lose sender {each("0", "101", "one", "1 by 2")}") is none
  expect Trick.read("delay sender 1 {each("by 0", "by 21", "after 2")}") is none
}

test "the budget limits the number of tricks, and how late each one is" {
  terms = Terms { budget: 2, max_delay: 3 }
  expect is_within_budget(terms, tricks(["delay sender 1 by 3", "repeat sender 1 after 3"]))
  expect not is_within_budget(terms, tricks(["lose sender 1", "lose sender 2", "lose sender 3"]))
  expect not is_within_budget(terms, tricks([
    each("delay sender 1 by 4", "repeat sender 1 after 4"),
  ]))
}

fn first_note(phrases: [Str]) -> List<Int> { journeys(tricks(phrases), :sender, 1) }

expect first_note(["lose sender 2", "lose receiver 1"]) == [1]
expect first_note(["lose sender 1"]) == []
expect first_note(["delay sender 1 by 4"]) == [5]
expect first_note(["repeat sender 1 after 4", "repeat sender 1 after 2"]) == [1, 3, 5]
expect first_note(["lose sender 1", "repeat sender 1 after 2", "delay sender 1 by 1"]) == [3]
expect first_note(["delay sender 1 by 4", "delay sender 1 by 2"]) == [5]
