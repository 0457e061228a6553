import random

test "a directory has nine different names for each trade, in order" (seed: u16) {
  var rng = random.new(seed)
  listed = compile(edit rng)
  for trade in Trade.all {
    expect listed.count(business => business.trade == trade) == 9
  }

  for i in 1..listed.size { expect listed[i - 1].name < listed[i].name }
}

test "every name has two lookalikes under its heading" (seed: u16) {
  var rng = random.new(seed)
  listed = compile(edit rng)
  for business in listed {
    alike =
      listed.count(other => other.trade == business.trade and other.name.size == business.name.size)
    expect alike >= 3
  }
}

expect as_lettered("  blue   Star cafe ") == "BLUE STAR CAFE"
expect as_lettered(" ") == ""
