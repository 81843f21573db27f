import test_tabs { css, open_tab }
import ./playing { cell, click_cells, sockets_on }

with test_tabs

// Call 7 goes from line 2 through red, green and backward through blue, to subscriber 4.
test "a call is lit from both ends, up to its gap" {
  tab = open_tab("/")
  click_cells(tab, ["red-2-1", "blue-4-3"])
  tab.click(css("#call-7"))
  expect tab.texts(css(".board .name")) == ["Red", "Green", "Blue backward"]
  expect tab.texts(css("#leg-3 .caption")) == ["out", "in"]
  expect sockets_on(tab, ".ahead") == "line-2 entry-1-2 exit-1-1 entry-2-1"
  expect sockets_on(tab, ".behind") == "lamp-4 exit-3-4 entry-3-3 exit-2-3"
  expect tab.texts(css(".waiting")) == ["1", "3"]
  expect tab.count(css(".reached")) == 0
  expect tab.name_of(css(".board")).ends_with("The gap runs from green input 1 to green output 3.")
  expect tab.count(css("#leg-2 .question")) == 1 and tab.count(css(".question")) == 1

  tab.click(cell("green-1-3"))
  expect sockets_on(tab, ".ahead")
    == "line-2 entry-1-2 exit-1-1 entry-2-1 exit-2-3 entry-3-3 exit-3-4 lamp-4"
  expect tab.count(css(".behind")) == 0 and tab.count(css(".waiting")) == 0
  expect tab.texts(css(".reached.wanted .who")) == ["florist"]
}

// Call 13 goes from line 5 through red, back through green, through blue and back through green.
test "the way back from the subscriber is lit through several panels in turn" {
  tab = open_tab("/?shift=night&notebook=1")
  click_cells(tab, ["green-4-2", "blue-6-2", "green-6-1"])
  tab.click(css("#call-13"))
  expect sockets_on(tab, ".behind")
    == "lamp-4 exit-4-4 entry-4-2 exit-3-2 entry-3-6 exit-2-6 entry-2-1 exit-1-1"

  // Both green cords are drawn on both green panels, but each panel lights only its own.
  expect sockets_on(tab, "#leg-2 .used .cloth") == "entry-2-1 exit-2-6"
  expect sockets_on(tab, "#leg-4 .used .cloth") == "entry-4-2 exit-4-4"
  expect tab.count(css(".cord")) == 5 and tab.count(css(".cord.used")) == 3
}

test "a panel shows all of its ticked cords, mirrored if it's crossed backward" {
  tab = open_tab("/")
  click_cells(tab, ["red-2-5"])
  tab.click(css("#call-9"))
  expect tab.count(css(".cord")) == 2 and tab.count(css(".cord.used")) == 0
  expect sockets_on(tab, "#leg-1 .cloth") == "entry-1-5 exit-1-2"
  expect sockets_on(tab, "#leg-3 .cloth") == "entry-3-2 exit-3-5"
  expect tab.texts(css(".plugged[id^=entry]")) == ["5", "2"]
  expect tab.texts(css(".plugged[id^=exit]")) == ["2", "5"]
  expect tab.texts(css(".calling")) == ["3"]
}

test "a wrong number lights the lamp of whoever it reaches" {
  tab = open_tab("/")
  tab.click(cell("red-6-2"))
  expect sockets_on(tab, ".ahead") == "line-6 entry-1-6 exit-1-2 lamp-2"
  expect tab.texts(css(".reached .who")) == ["baker"]
    and tab.texts(css(".wanted .who")) == ["florist"]
}

// Call 3 goes from line 4 through green and blue, to subscriber 6.
test "a gap of two legs shows just the cords that are still possible" {
  tab = open_tab("/")
  tab.click("Cross")
  click_cells(tab, ["green-4-1", "green-4-2", "green-4-3", "green-4-4", "green-4-6", "blue-2-6"])
  tab.click(css("#call-3"))
  expect sockets_on(tab, "#leg-1 .possible") == "entry-1-4 exit-1-5"
  expect tab.count(css("#leg-2 .possible")) == 5
  expect sockets_on(tab, "#leg-2 .possible:nth-of-type(2)") == "entry-2-3 exit-2-6"
}
