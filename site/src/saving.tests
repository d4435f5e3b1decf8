import test_tabs { BrowserTab, css, open_tab, wait }
import ./manager {
  bath, begin, file_and_begin, grade_pen_3, heading, holds_of, saved_text, with_unsaved_name,
  work_lost,
}

with test_tabs

// Each way of changing the book, and the button that does it.
table Errand  | button: Str {
  answering   | "Continue"
  filing      | "Yes, file the record"
  discarding  | "Discard"
  withdrawing | "Withdraw"
  resetting   | "Erase and reset"
}

// Takes her to where only that button is left to press.
fn on_the_point_of(errand: Errand) -> BrowserTab {
  tab = begin(["Today", "Pen 1", "Yes", "No", "Pen 4", "No", "38,400", "5", "0", "Morag"])
  go_on_to(tab, errand)
  tab
}

// From the last check.
fn go_on_to(tab: BrowserTab, errand: Errand) {
  clicks: List<Str> = match errand {
    :answering => ["Back"]
    :filing => []
    :discarding => ["Skarra Sound", "Discard it"]
    :withdrawing => ["Yes, file the record", "Correct this record"]
    :resetting => ["Skarra Sound", "Reset the farm"]
  }

  for target in clicks { tab.click(target) }
  if errand == :answering { tab.type("Your name", "Isla") }
}

test "she's told of an unreadable book when the page opens at a question" {
  tab = grade_pen_3()
  tab.click("Yes, file the record")
  tab.store(:unsent, "stock-book", saved_text(tab).replace("lice_feed", "newer_treatment"))

  tab.visit("/?question=1")
  expect tab.has_text(css("main"), "The saved book couldn’t be read")
}

test "no screen passes off the opening farm as her unreadable book" {
  tab = begin(["Today"])
  tab.store(:unsent, "stock-book", each("torn", "\{}", saved_text(tab).replace("52000", "0")))
  tab.visit(each("/", "/?question=1", "/?question=9&resume=true", "/?record=1"))
  expect tab.has_text(css("main"), "The saved book couldn’t be read")
  expect tab.texts(css("main a, main button, .pen-card")) == ["Reset the farm"]

  tab.click("Reset the farm")
  tab.click("Erase and reset")
  expect tab.count(css(".pen-card")) == 8 and tab.is_visible("Record a transfer")
}

test "only a reset saves over an unreadable book, even in a tab that hasn't heard of it" {
  errand = each(Errand.all)
  tab = on_the_point_of(errand)
  tab.store(:unsent, "stock-book", "a newer release's book", is_heard: false)
  tab.click(errand.button)
  expect errand == :resetting or saved_text(tab) == "a newer release's book"
}

test "a yes to discarding one form doesn't discard the next" {
  forgotten = on_the_point_of(:discarding)
  open_tab("/?question=11").click("Yes, file the record")
  tab = grade_pen_3()

  forgotten.click("Discard")
  expect heading(tab) == "Is this what happened?"
}

// A reset is left out, since she agrees to erase whatever is there.
test "a press changes only the book that she was shown, and she's told if that has gone" {
  errand = each(Errand.all.filter(it => it != :resetting))
  tab = on_the_point_of(errand)
  elsewhere = saved_text(tab).replace("Morag", "Ewan")

  // A dialog hides the change from her, and a frozen tab doesn't hear of it.
  is_heard = tab.count(css("dialog")) > 0 and each(true, false)
  tab.store(:unsent, "stock-book", elsewhere, is_heard: is_heard)
  tab.click(errand.button)
  expect saved_text(tab) == elsewhere
  expect tab.has_text(css(".problem"), "The book was changed in another tab")

  if tab.address() == "/" {
    tab.click("Carry on with your transfer")
  } else {
    tab.click("Skarra Sound")
  }

  expect tab.count(css(".problem")) == 0
}

test "once she has seen another tab's change, she can file it" {
  tab = on_the_point_of(:filing)
  tab.store(:unsent, "stock-book", saved_text(tab).replace("Morag", "Ewan"), is_heard: false)
  tab.click("Yes, file the record")
  expect tab.texts(css(".reply")).last() == "Ewan"

  wait(5s)
  tab.click("Yes, file the record")
  expect heading(tab) == "Transfer record 1" and tab.count(css(".problem")) == 0
}

test "a record that wasn't saved says so, though she dismissed an earlier notice" {
  tab = on_the_point_of(:answering)
  tab.set_storage_full(true)
  tab.click("Continue")
  if tab.is_visible("Dismiss") { tab.click("Dismiss") }

  tab.click("Yes, file the record")
  expect heading(tab) == "Transfer record 1" and tab.has_text(css("body"), "be saved")
}

test "every screen warns of an unsaved change, until a save works and includes it" {
  errand = each(Errand.all)
  tab = on_the_point_of(errand)
  tab.set_storage_full(true)
  tab.click(errand.button)
  for link in ["Skarra Sound", css("a.go"), "Skarra Sound"] {
    expect tab.has_text(css("body"), "The book couldn’t be saved") and not tab.is_visible("Dismiss")
    tab.click(link)
  }

  pens = tab.texts(css(".pen-card"))
  tab.set_storage_full(false)
  tab.click(css("a.go"))
  if heading(tab) == "Is this what happened?" { tab.click("Change: When did you move the fish?") }
  manager.answer(tab, ["Yesterday"])
  expect not tab.has_text(css("body"), "The book couldn’t be saved")
  expect open_tab("/").texts(css(".pen-card")) == pens
}

test "after a failed save, a tab can't harvest a pen that another has held since" {
  tab = begin(["Today", "Pen 5", "No", "No", "Pen 4", "No", "5,000", "3.9", "0", "19,600", "3.9"])
  manager.answer(tab, ["Morag"])
  file_and_begin(tab, [], kind: "harvest")
  tab.set_storage_full(true)
  manager.answer(tab, ["Today"])
  tab.set_storage_full(false)

  other = begin(bath("Pen 1", "Today", "500", "7.5") + ["I understand", "Ewan"], kind: "treatment")
  other.click("Yes, file the record")
  manager.answer(tab, ["Pen 1"])
  expect tab.texts(css(".problem")) == [work_lost]

  for target in ["Skarra Sound", "Record a harvest"] { tab.click(target) }
  manager.answer(tab, ["Today"])
  expect tab.texts(css("button:disabled strong")).has("Pen 1") and tab.count(css(".problem")) == 0
  tab.visit("/?record=2")
  expect heading(tab) == "Treatment record 2" and holds_of([1]) == ["Held until 7 May 2027"]
}

// The same place, but her last answer wasn't saved.
fn unsaved_on_the_point_of(errand: Errand) -> BrowserTab {
  tab = with_unsaved_name()
  go_on_to(tab, errand)
  expect tab.has_text(css(".problem"), "The book couldn’t be saved")
  tab
}

test "with unsaved work too, no press but a reset changes another tab's book, which she then has" {
  set_time_limit(120s)
  errand = each(Errand.all.filter(it => it != :resetting))
  tab = unsaved_on_the_point_of(errand)
  elsewhere = saved_text(tab).replace("Morag", "Ewan")
  tab.set_storage_full(false)
  tab.store(:unsent, "stock-book", elsewhere, is_heard: each(true, false))
  tab.set_storage_full(each(true, false))
  tab.click(errand.button)
  expect saved_text(tab) == elsewhere and tab.texts(css(".problem")) == [work_lost]

  tab.set_storage_full(false)
  for target in ["Skarra Sound", "Carry on with your transfer", "Yes, file the record"] {
    tab.click(target)
  }

  expect tab.count(css(".problem")) == 0
  expect open_tab("/?record=1").has_text(css("footer"), "Recorded by Ewan")
}

test "with unsaved work too, only a reset saves over a book that has become unreadable" {
  errand = each(Errand.all)
  tab = unsaved_on_the_point_of(errand)
  tab.set_storage_full(false)
  tab.store(:unsent, "stock-book", "a newer release's book", is_heard: each(true, false))
  tab.click(errand.button)
  if errand != :resetting {
    expect saved_text(tab) == "a newer release's book" and heading(tab) == "The book won’t open."
    for target in ["Reset the farm", "Erase and reset"] { tab.click(target) }
  }

  expect tab.is_visible("Record a transfer") and tab.count(css(".problem")) == 0
  expect open_tab("/").is_visible("Record a transfer")
}

test "a reset goes ahead over unsaved work and another tab's, and is saved once it can be" {
  tab = unsaved_on_the_point_of(:resetting)
  tab.set_storage_full(false)
  tab.store(:unsent, "stock-book", saved_text(tab).replace("Morag", "Ewan"))
  tab.set_storage_full(each(true, false))
  tab.click("Erase and reset")
  tab.set_storage_full(false)
  tab.click("Record a harvest")
  manager.answer(tab, ["Today"])
  expect tab.count(css(".problem")) == 0 and open_tab("/").is_visible("Carry on with your harvest")
}

test "she isn't told to print an unsaved record once another tab has changed the book" {
  tab = unsaved_on_the_point_of(:filing)
  tab.click("Yes, file the record")
  tab.set_storage_full(false)
  is_heard = each(true, false)
  tab.store(:unsent, "stock-book", saved_text(tab).replace("Morag", "Ewan"), is_heard: is_heard)
  if not is_heard { tab.click(each("Print", "Back to the pens")) }
  expect tab.texts(css(".problem")) == [
    "The book was changed in another tab, and this tab’s unsaved work isn’t in it. "
      + "What’s shown here is out of date, so reload the page.",
  ]
}
