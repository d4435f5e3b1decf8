// A test's clock starts on Monday 1 March 2027.
import test_tabs { css, open_tab }

with test_tabs

test "the first screen shows every pen, and only the holds that are still running" {
  tab = open_tab("/")
  expect tab.texts(css(".pen-card")) == [
    "Pen 1 38,400 at 4.85 kg No hold",
    "Pen 2 41,250 at 4.10 kg No hold",
    "Pen 3 52,000 at 3.20 kg Held until 4 Apr 2027",
    "Pen 4 Empty",
    "Pen 5 24,600 at 3.90 kg No hold",
    "Pen 6 30,500 at 2.45 kg Held until 28 Apr 2027",
    "Pen 7 18,900 at 2.80 kg Held until 10 Mar 2027",
    "Pen 8 Empty",
  ]
  expect tab.texts(css(".site-total")) == ["205,650 fish, 745.4 tonnes"]
}

test "a fish is drawn for each thousand, and held ones stand out" {
  tab = open_tab("/")
  expect tab.count(css(".pen-picture.held path")) == 52 + 31 + 19
  expect tab.count(css(".pen-picture:not(.held) path")) == 39 + 42 + 25
}
