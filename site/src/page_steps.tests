// What the page tests do on the page, and read from it.
import test_tabs { BrowserTab, css, open_tab }

// Opening the page.

// This holder's sample, with only a date on the form.
pub fn blank_form(holder: Str, date: Str) -> BrowserTab {
  tab = open_tab("/")
  clear_the_form(tab)
  tab.click(holder)
  tab.type("Effective date", date)
  tab
}

// This holder's sample, with the form filled in from their call. Maria's already is.
pub fn filled_in(holder: Str) -> BrowserTab {
  tab = open_tab("/")
  tab.click(holder)
  tab.click("Fill in the form from this call")
  tab
}

// Maria's form on May 12, with her swap taken back and the rest as it was filled in.
pub fn without_the_swap() -> BrowserTab {
  tab = open_tab("/")
  tab.click("Take back: Replace the Honda Civic with the Toyota RAV4")
  tab
}

// The notice for Maria's swap is open, with July's full cover moved to the RAV4.
pub fn reviewing_the_swap() -> BrowserTab {
  tab = open_tab("/")
  tab.type("Reported on", "2026-09-15")
  choose(tab, cover_the_rav4)
  tab.click("Review the notice")
  tab
}

// Issues Maria's swap as notice 4, with this decision on July's full cover.
pub fn after_the_swap(decision: Str) -> BrowserTab {
  tab = open_tab("/")
  choose(tab, decision)
  issue(tab)
  tab
}

// That notice, with the cover moved to the RAV4, is being corrected to April 20.
pub fn swap_moved_to_april() -> BrowserTab {
  tab = after_the_swap(cover_the_rav4)
  expect premium(tab) == ["$1,892.12"]
  tab.click("Correct notice 4")
  expect tab.is_disabled("Review the notice")
  tab.type("Effective date", "2026-04-20")
  tab
}

// Issues September's amendment to Maria's policy, and opens the form on May 12.
pub fn after_september(cover: Str, driver: Str, button: Str = "Replace 4PRT918") -> BrowserTab {
  tab = blank_form("Maria Alvarez", "2026-09-01")
  enter_the_kia(tab, button, cover, driver)
  issue(tab)
  tab.type("Effective date", "2026-05-12")
  tab
}

// Filling in the form.

pub fn clear_the_form(tab: BrowserTab) {
  tab.click("Clear the form")
  tab.click("Clear")
}

// Fills in the vehicle's dialog, and sends it.
pub fn enter(tab: BrowserTab, model: Str, plate: Str, body: Str, driver: Str) {
  tab.type("Make and model", model)
  tab.type("Plate", plate)
  tab.type("Body", body)
  tab.type("Main driver", driver)
  tab.click(css("dialog .primary"))
}

pub fn enter_the_kia(tab: BrowserTab, button: Str, cover: Str, driver: Str) {
  tab.click(button)
  tab.type("Cover", cover)
  enter(tab, "Kia Niro", "5KIA300", "SUV", driver)
}

// With no band, the dialog's own is left as it is.
pub fn add_driver(tab: BrowserTab, name: Str, band: Str? = none) {
  tab.click("Add a driver")
  tab.type("Name", name)
  if band is some(it) { tab.type("Age", it) }
  tab.click("Add")
}

// Settling the conflicts, and issuing the notice.

pub const withdraw = "Withdraw this change"
pub const leave = "Leave it as it stands"
pub const keep_as_written = "Keep the replacement as written"
pub const cover_the_rav4 = "Put the Toyota RAV4 on full cover"
pub const restore_the_cover = "Restore: Put the Honda Civic on full cover"

// Only one conflict may have a choice with this title.
pub fn choose(tab: BrowserTab, title: Str) {
  tab.click(css(".choices .phrase > span", text: title))
}

// Where there are several conflicts, this withdraws the change whose title begins so.
pub fn withdraw_change(tab: BrowserTab, title: Str) {
  tab.click(css(".clash[aria-label^='{title}'] label:last-child"))
}

// This stops short of Close, since a notice that's refused closes by itself.
pub fn try_to_issue(tab: BrowserTab) {
  tab.click("Review the notice")
  tab.click("Issue the notice")
}

pub fn issue(tab: BrowserTab) {
  try_to_issue(tab)
  tab.click("Close")
}

pub fn start_over(tab: BrowserTab) {
  tab.click("Start over")
  tab.click("Erase")
}

// Reading the page.

// The titles of the changes on the form.
pub fn changes(tab: BrowserTab) -> List<Text> { tab.texts(css(".changes .phrase > span")) }

// Each later amendment's badge, and each conflict's sentences and choices.
pub fn badges(tab: BrowserTab) -> List<Text> { tab.texts(css("#later .badge")) }
pub fn raised(tab: BrowserTab) -> List<Text> { tab.texts(css(".clash p")) }
pub fn choices(tab: BrowserTab) -> List<Text> { tab.texts(css(".choices .phrase > span")) }

// What the open notice says became of each later change.
pub fn marks(tab: BrowserTab) -> List<Text> { tab.texts(css(".later .badge")) }

// The premium and the number of notices on file.
pub fn premium(tab: BrowserTab) -> List<Text> { tab.texts(css("#on-file header b")) }
pub fn notice_count(tab: BrowserTab) -> Int { tab.count(css("#on-file li")) }

// What the list on file offers for this notice, or says of it.
pub fn offers(tab: BrowserTab, number: Int) -> List<Text> {
  tab.texts(css("#on-file li:nth-child({number}) .actions > *"))
}

// What the bar at the foot of the window says to do next.
pub fn prompt(tab: BrowserTab) -> List<Text> { tab.texts(css(".summary p")) }

// The old premium, the new one, and the adjustment with its label.
pub fn figures(tab: BrowserTab) -> List<Text> {
  tab.texts(css(".summary > dl > :not(.adjustment) dd, .summary .adjustment > *"))
}

pub fn adjustment(tab: BrowserTab) -> Text { figures(tab)[2..].join(": ") }

// The adjustment with each choice in turn, when there's just one conflict.
pub fn each_adjustment(tab: BrowserTab) -> List<Text> {
  choices(tab).map(title => {
    choose(tab, title)
    adjustment(tab)
  })
}

// What the timeline says of each span in this vehicle's or driver's lane.
pub fn spans(tab: BrowserTab, name: Str) -> List<Text> {
  lane = ".name[data-tip^='{name}'] + .track"
  List.filled_by(tab.count(css("{lane} .span")), i => {
    tab.attribute(css("{lane} .span:nth-child({i + 1})"), "aria-label") else ""
  })
}
