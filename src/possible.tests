// Each test compares `can_pass` with a search, of enough values that one passes if any value could.

fn exists(values: [Value], tests: [Test]) -> Bool {
  values.any(value => tests.all(test => test.passes(value)))
}

fn hundredths(n: Int) -> Unbounded { Unbounded.read("{n}e-2") else panic("it's a decimal") }

fn count_test(kind: BoundKind, count: Int) -> Test {
  :within(Bound { kind, amount: :count(count) })
}

// Edges and listed numbers are multiples of 0.25, from -1.5 to 1.5.
type Quarters = Int where -6 <= it <= 6
type Small = Int where 0 <= it <= 2
type Edge = min | max | above | below

type NumberTest =
  | edge(Edge, Quarters)
  | between(Quarters, Small)
  | places(Small)
  | only(Quarters, Quarters)
  | except(Quarters, Quarters)

fn NumberTest.tests(self) -> List<Test> {
  match self {
    :edge(edge, n) => {
      kind = BoundKind.from_name(edge.name) else panic("each edge is a bound")
      [:within(Bound { kind, amount: :number(hundredths(25 * n)) })]
    }
    :between(n, width) => [
      :within(Bound { kind: :min, amount: :number(hundredths(25 * n)) }),
      :within(Bound { kind: :max, amount: :number(hundredths(25 * (n + width))) }),
    ]
    :places(count) => [count_test(:max_places, count)]
    :only(a, b) => [:one_of(Set.of([a, b].map(n => Value.number(hundredths(25 * n)))))]
    :except(a, b) => [:none_of(Set.of([a, b].map(n => Value.number(hundredths(25 * n)))))]
  }
}

type NumberTests = List<NumberTest> where it.size <= 4

test "a number can pass exactly if a search finds one" (drawn: NumberTests) {
  tests = drawn.flat_map(each => each.tests())
  numbers = List.filled_by(601, at => Value.number(hundredths(at - 300)))
  integers = List.filled_by(21, at => Value.number(hundredths(100 * (at - 10))))
  expect can_pass(:number, tests) == exists(numbers + integers, tests)
  expect can_pass(:integer, tests) == exists(integers, tests)
}

test "a text can pass exactly if a search finds one" {
  letters = ["", "a", "é", "€", "😀"]
  texts = letters.flat_map(a => letters.flat_map(b => letters.map(c => Value.text("{a}{b}{c}"))))
  chars = [count_test(:min_chars, each(0..3)), count_test(:max_chars, each(0..3))]
  for min_bytes in 0..10 {
    for max_bytes in 0..10 {
      tests = chars[..] + [count_test(:min_bytes, min_bytes), count_test(:max_bytes, max_bytes)]
      expect can_pass(:text, tests) == exists(texts, tests)

      not_empty = tests + [Test.none_of(Set.of([Value.text("")]))]
      expect can_pass(:text, not_empty) == exists(texts, not_empty)
    }
  }
}
