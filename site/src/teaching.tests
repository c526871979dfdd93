// Helps page tests to work the card of tricks, and to read it back.
import test_tabs { BrowserTab, css, wait }
import ./reading { moment, open_page }
import ./spelling { trick_of }

pub fn add(tab: BrowserTab, letters: Str) {
  wanted = trick_of(letters)
  tab.type("Cue", wanted.cue.name)
  tab.type("Answer", wanted.answer[0].name)
  tab.type("And then", wanted.answer.get(1)?.name else "anything")
  tab.click("Add trick")
}

pub fn splice(tab: BrowserTab, moved: Int, after: Int) {
  for target in [moment(moved), "Splice", moment(after)] { tab.click(target) }
  tab.press("escape")
}

// The ticket's "teach it", on a new pet. Dance #19 is then at 17, and bath #16 is at 18.
pub fn open_taught() -> BrowserTab {
  tab = open_page()
  add(tab, "db")
  splice(tab, 15, 18)
  tab
}

pub fn titles(tab: BrowserTab) -> List<Text> { tab.texts(css(".lines h3")) }

pub fn states(tab: BrowserTab) -> List<Text> { tab.texts(css(".lines .badge")) }
