import test_tabs { css }
import ../helpers { open_game, text_of }

with test_tabs

test "the guide pictures each reaction beside its name, and closes again" {
  tab = open_game(:moss, 1)
  tab.click("How to read him")
  expect text_of(tab, ".poses .verdict") == "Slept | Curious | Watchful | Warning | Too much"
  expect tab.count(css(".poses li:nth-child(4) .coat-moss.ears-back.tail-tucked")) == 1
  expect tab.is_visible("Further off is never worse")
  tab.click("Back to Moss")
  expect tab.count(css(".poses")) == 0 and text_of(tab, ".turns") == "4 turns left"
}

test "the guide explains keeping going, the week, the kitchen, its advice and the stars" {
  tab = open_game(:moss, 1)
  tab.click("How to read him")
  expect tab.texts(css(".notes h3"))[5..]
    == ["Keep going", "The site works all week", "The kitchen", "Advice on his bed", "Forty stars"]
  said = tab.texts(css(".notes p"))[8]
  expect said.contains("goes by what you can see") and said.contains("can turn out wrong")
}
