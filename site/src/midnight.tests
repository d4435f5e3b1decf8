// The day changes under a screen that's already drawn, before the page's own timer has noticed.
import clock { FakeClock }
import test_tabs { css, open_tab, wait }
import ./manager { answer, bath, heading, holds_of }

// It's ten seconds before midnight on 1 March 2027.
with test_tabs, Clock = FakeClock { ms: 1_803_945_590_000 }

test "a bath that's written up just after midnight has the new day's date and hold" {
  tab = open_tab("/")
  wait(30s)
  tab.click("Record a treatment")
  expect tab.texts(css(".choice"))[0] == "Today Tuesday 2 March 2027"
  answer(tab, bath("Pen 1", "Today", "175", "8.0") + ["I understand", "Morag"])
  tab.click("Yes, file the record")
  expect tab.is_visible("Lice bath in Pen 1 on 2 March 2027")
  expect holds_of([1]) == ["Held until 24 Mar 2027"]
}
