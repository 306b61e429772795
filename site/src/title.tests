import test_tabs { css, open_tab, wait }
import ./steps { at_first_fork, at_sea }

with test_tabs

test "the address brings back the river that was chosen" {
  tab = at_sea()
  expect tab.texts(css(".memory li")) == ["Peat 4%", "Chalk 6%", "Iron 5%", "Pine 85%"]
  tab.click("Great river")
  expect tab.address() == "/?river=1&size=great" and tab.has_text(css(".about"), "has 34 streams")
  first = tab.texts(css(".memory li"))
  tab.click("Another river")
  second = tab.texts(css(".memory li"))
  tab.reload()
  expect second != first and tab.texts(css(".memory li")) == second
}

test "an address that makes no sense still gives a river" {
  tab = open_tab(each("/?river=0&size=huge", "/?river=99999999999999999999999"))
  expect tab.has_text(css(".about"), "has 9 streams")
}

test "on a long river, the player has to judge the likeness" {
  set_time_limit(2m)
  tab = at_first_fork(level: "long")
  tab.click("Taste left")
  wait(3s)
  expect tab.texts(css(".left b")).all(text => text.ends_with("%"))
  expect tab.count(css(".likeness")) == 0
}

test "the drop gives each flavor its share of the circle" {
  tab = at_sea()
  for (nth, share, start) in [(1, 4, 0), (2, 6, 4), (3, 5, 10), (4, 85, 15)] {
    arc = css(".drop circle:nth-of-type({nth})")
    expect tab.attribute(arc, "stroke-dasharray") == "{share} 100"
    expect tab.attribute(arc, "stroke-dashoffset") == "{-start}"
  }
}
