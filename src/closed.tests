type Number = Int where 1 <= it <= 12
type Step = add(Number) | add_through(Number)

test "it answers as a plain set of the closed numbers would" (steps: List<Step>) {
  var closed = Closed.new(), plain = Set.of([0])
  for step in steps {
    match step {
      :add(number) => if plain.add(number) { closed.add(number) }
      :add_through(number) => {
        for older in 1..=number { plain.add(older) }
        closed.add_through(number)
      }
    }

    var oldest = 1
    while plain.has(oldest) { oldest += 1 }
    expect closed.oldest_waiting() == oldest
    expect closed.has_gap() == plain.any(number => number > oldest)
    for number in 0..=13 { expect closed.has(number) == plain.has(number) }
  }
}

test "nothing is waiting once the last number has closed" {
  var closed = Closed.new()
  closed.add(1 << 56)
  closed.add_through((1 << 56) - 1)
  expect closed.oldest_waiting() is none and not closed.has_gap()
}
