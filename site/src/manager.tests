// What the site manager does at the page. A test's clock starts on Monday 1 March 2027.
import test_tabs { BrowserTab, css, open_tab }

// Answers one question after another. A reply is typed, unless it's a button or the tick box.
pub fn answer(tab: BrowserTab, replies: [Str]) {
  for reply in replies {
    button = css("button strong", text: reply)
    if tab.count(button) > 0 {
      tab.click(button)
    } else if reply == "I understand" {
      tab.click(css("input[type=checkbox]"))
      tab.click("Continue")
    } else {
      tab.type(css("main input"), reply)
      tab.click("Continue")
    }
  }
}

pub fn begin(replies: [Str]) -> BrowserTab {
  tab = open_tab("/")
  tab.click("Record a transfer")
  answer(tab, replies)
  tab
}

pub fn heading(tab: BrowserTab) -> Text { tab.texts(css("h1")).join(" | ") }
