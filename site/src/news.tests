import test_tabs { css, wait }
import ./helpers { open_sea }

with test_tabs

test "a delivered letter is opened and left up to be read, and a lost one isn't" {
  tab = open_sea()
  wait(5s)
  expect tab.texts(css(".letter p")) == ["When a bottle washes up, you can read its letter here."]
  wait(2s)
  first: List<Text> = [
    "Dear Coralie,",
    "Is anybody there? If so, please write back. If not, please return the bottle.",
    "Yours, Limone",
  ]
  expect tab.texts(css(".letter p")) == first and tab.is_visible("From bottle no. 2")
  wait(6s)
  expect tab.texts(css(".letter p")) == first
  wait(4s)
  expect tab.is_visible("From bottle no. 10")
}

test "a friendship is announced once, when the answer arrives" {
  tab = open_sea()
  wait(12s)
  expect tab.count(css(".toast")) == 0
  wait(1s)
  expect tab.count(css(".toast")) == 1 and tab.is_visible("Coralie and Limone are pen pals!")
  wait(6s)
  expect tab.count(css(".toast")) == 0
}
