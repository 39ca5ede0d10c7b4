import test_tabs { css, open_tab }
import ./browsing { listed_dates, standings }

with test_tabs

test "the page opens with an example" {
  expect open_tab("/").has_text(css("h1"), "Loon Lake Cabin")
}

test "the README's steps lead from an empty plan to its stays and points" {
  tab = open_tab("/")
  tab.click("Start your own")
  tab.type("Year", "2027")
  tab.type("Households, one on each line", "Ann\nBo")
  for label in ["Start painting", "Easter", "Paint for Bo", "Easter", "Welcome", "Midsummer"] {
    tab.click(label)
  }

  tab.click("Calendar")
  expect listed_dates(tab)
    == ["Sat 27 Mar → Mon 29 Mar", "Thu 25 Mar → Sat 27 Mar", "Mon 21 Jun → Fri 25 Jun"]
  expect standings(tab) == [
    "Gets 500 of its 1,000 points",
    "Envies nobody",
    "Gets 583 of its 1,000 points",
    "Envies nobody",
  ]
}
