import test_tabs { css, open_tab, wait }
import ./steps { at_first_fork, at_sea, river_in_address }

with test_tabs

test "the address brings back the river that was chosen" {
  tab = at_sea()
  expect tab.texts(css(".memory li")) == ["Peat 4%", "Chalk 6%", "Iron 5%", "Pine 85%"]
  tab.click("Great river")
  expect tab.address() == "/?river=1&size=great" and tab.has_text(css(".about"), "has 34 streams")
  first = tab.texts(css(".memory li"))
  tab.click("Another river")
  second = tab.texts(css(".memory li"))
  tab.reload()
  expect second != first and tab.texts(css(".memory li")) == second
}

test "a friend's address gives the river and the home that it always has" {
  set_time_limit(2m)
  (address, about, home) = each(
    ("/?river=9999&size=small", "The River Garry has 9 streams.", "6% 40% 7% 47%"),
    ("/?river=4321&size=long", "The River Findhorn has 20 streams.", "3% 20% 26% 51%"),
    ("/?river=9999&size=great", "The River Calder has 34 streams.", "3% 35% 34% 28%"),
  )
  tab = open_tab(address)
  expect tab.has_text(css(".about"), about) and tab.texts(css(".memory b")).join(" ") == home
}

test "a river that was picked at random is in the address once she sets out" {
  set_time_limit(2m)
  tab = open_tab("/")
  tab.set_frame_rate(2)
  home = tab.texts(css(".memory b"))
  tab.click("Swim in from the sea")
  expect tab.address().starts_with("/?river=") and tab.address().ends_with("&size=small")
  expect open_tab(tab.address(), browser: "friend").texts(css(".memory b")) == home
}

test "an address that makes no sense still gives a river" {
  tab = open_tab(each("/?river=0&size=huge", "/?river=99999999999999999999999"))
  expect tab.has_text(css(".about"), "has 9 streams")
}

test "an address with an unknown size keeps its number, and gives a small river" {
  tab = at_sea(level: "huge", number: 417)
  expect tab.has_text(css(".about"), "The River Isla has 9 streams.")
  expect tab.texts(css(".memory li")) == ["Peat 29%", "Chalk 57%", "Iron 7%", "Pine 7%"]
  tab.click("Swim in from the sea")
  expect tab.address() == "/?river=417&size=small"
}

test "an address with too high a number keeps its size, and gives a river that there is" {
  tab = at_sea(level: "great", number: 10_000)
  expect tab.has_text(css(".about"), "has 34 streams")
  tab.click("Swim in from the sea")
  number = river_in_address(tab, "great") else panic("the address is {tab.address()}")
  expect 1 <= number <= 9999
}

test "on a long river, the player has to judge the likeness" {
  set_time_limit(2m)
  tab = at_first_fork(level: "long")
  tab.click("Taste left")
  wait(3s)
  expect tab.texts(css(".left b")).all(text => text.ends_with("%"))
  expect tab.count(css(".likeness")) == 0
}

test "the drop gives each flavor its share of the circle" {
  tab = at_sea()
  for (nth, share, start) in [(1, 4, 0), (2, 6, 4), (3, 5, 10), (4, 85, 15)] {
    arc = css(".drop circle:nth-of-type({nth})")
    expect tab.attribute(arc, "stroke-dasharray") == "{share} 100"
    expect tab.attribute(arc, "stroke-dashoffset") == "{-start}"
  }
}
