import test_tabs { css }
import ./manager { grade_pen_3 }

with test_tabs

test "she's told of an unreadable book when the page opens at a question" {
  tab = grade_pen_3()
  tab.click("Yes, file the record")
  text = tab.stored(:unsent, "stock-book") else panic("she has filed a record")
  tab.store(:unsent, "stock-book", text.replace("lice_feed", "newer_treatment"))

  tab.visit("/?question=1")
  expect tab.has_text(css("main"), "The saved book couldn’t be read")
}
