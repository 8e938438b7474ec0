import math
import test_tabs { css }
import ../helpers/playing { choose, open_page, open_picnic }
import ../helpers/reading { draws }

test "the seven arrows point clockwise, as How to play says" with test_tabs {
  tab = open_page()

  // Until it's turned, an arrow has its tip on the right.
  arrow = ".layer > path[d*='L3 0L']"
  expect tab.count(css(arrow)) == 7
  for number in 1..=7 {
    placed = tab.attribute(css("{arrow}:nth-of-type({number})"), "transform") else ""
    numbers = placed.replace("translate(", "").replace("rotate(", "").replace(")", "")
    [some(x), some(y), some(degrees)] = numbers.split(' ').list().map(word => word.to_float())
      else panic("that isn't a move and a turn")
    angle = math.tau * degrees / 360.0
    (right, down) = (x - layout.middle.x, y - layout.middle.y)
    expect right * angle.sin() - down * angle.cos() > 0.99 * right.hypot(down)
  }
}

test "a picnic has its own cloth, with its number on it, and a table has neither" with test_tabs {
  picnic: picnics.Picnic = each(1, 58, 200)
  tab = open_picnic(picnic)
  expect tab.name_of(css(".picnic-number")) == "Picnic {picnic}"
  expect draws(tab, ".picnic-number", meadow.label(picnic))
  expect tab.count(css(".cloth.picnic [fill='url(#gingham)']")) == 1
  expect draws(tab, ".layer", meadow.meadow())
  choose(tab, "Orchard")
  expect tab.count(css(".picnic, .picnic-number, [fill='url(#gingham)']")) == 0
  expect draws(tab, ".layer", parlor.parlor())
}
