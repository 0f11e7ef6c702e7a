fn by_hand(frame: Int, focus: Int) -> KeyFrame { KeyFrame { frame, aim: :by_hand(focus) } }

expect KeyFrame.read("6:-65535") == by_hand(6, -65_535)
expect KeyFrame.read("1:65535") == by_hand(1, 65_535)

expect KeyFrame.read("4:6,0,4,3")
  == KeyFrame { frame: 4, aim: :sharpest_in(Area { x: 6, y: 0, width: 4, height: 3 }) }

test "a key reads back as it's shown" (key: KeyFrame) { expect KeyFrame.read("{key}") == key }

test "a malformed key isn't read" {
  text = each(
    "",
    "1",
    "1:",
    ":1",
    "-1:0",
    "a:1",
    "1:1.5",
    "1: 2",
    "1:2:3",
    "1:65536",
    "1:-65536",
    "1:1,2,3",
    "1:0,0,0,4",
    "1:0,0,4,4,4",
    "99999999999999999999:0",
  )

  expect KeyFrame.read(text) is none
}

type Number = Int where 0 <= it <= 6

test "keys in any order are accepted, unless one is outside the shot or two share a frame" (
  numbers: List<Number>,
) {
  given = numbers.map(number => by_hand(number, -number))
  if numbers.has(0) or numbers.has(6) or Set.of(numbers).size < numbers.size {
    expect in_order(given, 5) fails BadKey
  } else {
    expect in_order(given, 5) == numbers.sorted().map(number => by_hand(number, -number))
  }
}
