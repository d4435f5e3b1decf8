// The day changes under a screen that's already drawn, before the page's own timer has noticed.
import clock { FakeClock }
import test_tabs { css, open_tab, wait }
import ./manager { answer, bath, heading, holds_of }

// It's ten seconds before midnight on 1 March 2027.
with test_tabs, Clock = FakeClock { ms: 1_803_945_590_000 }

test "a bath that's written up just after midnight has the new day's date and hold" {
  tab = open_tab("/")
  wait(30s)
  tab.click("Record a treatment")
  expect tab.texts(css(".choice"))[0] == "Today Tuesday 2 March 2027"
  answer(tab, bath("Pen 1", "Today", "175", "8.0") + ["I understand", "Morag"])
  tab.click("Yes, file the record")
  expect tab.is_visible("Lice bath in Pen 1 on 2 March 2027")
  expect holds_of([1]) == ["Held until 24 Mar 2027"]
}

test "each way of giving a record's date goes by the clock at the press" {
  kind = each("transfer", "harvest", "treatment")
  (reply, date) = each(("Today", 2), ("Yesterday", 1), ("2027-03-02", 2))
  tab = open_tab("/?question=1&kind={kind}")
  wait(30s)
  answer(tab, [reply])
  tab.click("Your answers so far")
  expect tab.texts(css(".reply")) == ["{date} March 2027"]
}

test "a typed first day is too long ago by the clock at the press" {
  tab = open_tab("/?question=1&kind=treatment")
  wait(30s)
  answer(tab, ["2026-12-01"])
  expect tab.texts(css(".problem")) == ["The first day can’t be more than 90 days ago."]
}

test "a record is filed on the day of the press, and keeps the date that she gave" {
  tab = open_tab("/?question=1&kind=treatment")
  answer(tab, bath("Pen 1", "Today", "8", "8.0") + ["I understand", "Morag"])
  expect heading(tab) == "Is this what happened?" and tab.has_text(css(".holds"), "is held until")
  wait(30s)
  tab.click("Yes, file the record")
  expect tab.is_visible("Lice bath in Pen 1 on 1 March 2027")
  expect tab.texts(css(".holds p")) == ["This treatment’s hold ended on 2 March 2027."]
}

test "a reset counts the farm's dates from the day of the press" {
  tab = open_tab("/")
  tab.click("Reset the farm")
  wait(30s)
  tab.click("Erase and reset")
  expect holds_of([7]) == ["Held until 11 Mar 2027"]
}

test "a page that's left alone moves on to the new day" {
  tab = open_tab("/?question=1")
  wait(1m)
  expect tab.texts(css(".choice"))[0] == "Today Tuesday 2 March 2027"
}
