import ../rules/directory { as_lettered }
import ../rules/highway { Highway }

// A surviving letter only tells two names apart if she can see it, and see which it is.
test "no two letters are drawn alike, and nor are two emblems" {
  expect Set.of("ABCDEFGHIJKLMNOPQRSTUVWXYZ".bytes.map(letter => Text(stroke(letter)))).size == 26
  for trade in Trade.all {
    expect Trade.all.count(other => emblem(other) == emblem(trade)) == 1
  }
}

test "on every highway, each name can be both painted and typed" {
  set_time_limit(120s)
  for number in 1..=999 {
    names = Highway(number).names()
    expect Set.of(names).size == 90
    for name in names {
      expect name.bytes.all(letter => letter == ' ' or not stroke(letter).is_empty())
      expect as_lettered(name.lower_ascii()) == name
    }
  }
}
