import test_tabs { css, open_tab }

test "the strip has ten buildings, each under its own roof" with test_tabs {
  tab = open_tab("/")
  expect tab.count(css(".lot")) == 10
  expect tab.attribute(css(".lot[data-roof='Row of gables']"), "transform") == "translate(1460 505)"
}

test "each wall is drawn with its coats in order, and each letter in its own place" with test_tabs {
  tab = open_tab("/")
  for place in road.places() {
    coat = "[data-lot='{place.lot}'] .coat:nth-child({place.depth + 1})"
    remains = road.layer(place).remains
    expect tab.count(css("{coat} .letters > *")) == remains.count(mark => mark != ' ')
    for at, mark in remains {
      if mark == ' ' { continue }
      drawn = css("{coat} [data-at='{at}']")
      expect tab.attribute(drawn, "data-letter") == mark.map(letter => "{Char(letter)}")
      expect tab.attribute(drawn, "transform")
        == "translate({at * 16 + if mark is none { 5 } else { 0 }} 0)"
    }
  }
}
