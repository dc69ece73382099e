import ./values { Thing }

test "the first object that has set a slot hides the later ones" {
  var memory = Memory.new()
  for object in [1, 2] { memory.set(object, :variable("a"), [:number(object)]) }
  expect memory.first_set([0, 1, 2], :variable("a")) == [Thing.number(1)]
  expect memory.first_set([0, 1, 2], :field("a")) == []
}
