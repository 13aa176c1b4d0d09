fn Navigator.after_many(self, feeling: Feeling, count: Int) -> Navigator {
  var navigator = self
  for _ in 0..count { navigator = navigator.after(feeling) }
  navigator
}

test "the arm rises on the 300th echo that agrees" {
  nearly = Navigator().after_many(:echo(30), 299)
  expect nearly.answer() is none
  expect nearly.after(:echo(30)).answer() == 30
}

test "the arm stays up through a short uproar, and comes down in a long one" {
  pointing = Navigator().after_many(:echo(900), 360)
  expect pointing.after_many(:confusion, 200).answer() == 900
  expect pointing.after_many(:confusion, 201).answer() is none
}

test "an echo from somewhere else brings the arm down before it points anew" {
  pointing = Navigator().after_many(:echo(900), 360)
  expect pointing.after_many(:echo(2700), 11).answer() is none
  expect pointing.after_many(:echo(2700), 360).answer() == 2700
}

test "the arm follows an echo that drifts past due east" {
  pointing = Navigator().after_many(:echo(20), 360)
  expect pointing.after_many(:echo(3580), 40).answer() == 3580
}
