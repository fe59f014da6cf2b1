// What the page tests of whole amendments do on the page, and read from it.
import test_tabs { BrowserTab, css, open_tab, role }

pub fn choose(tab: BrowserTab, title: Str) {
  tab.click(css(".choices .phrase > span", text: title))
}

pub fn choices(tab: BrowserTab) -> List<Text> { tab.texts(css(".choices .phrase > span")) }
pub fn raised(tab: BrowserTab) -> List<Text> { tab.texts(css(".clash p")) }

// What the timeline says of each span in this vehicle's lane.
pub fn spans(tab: BrowserTab, model: Str) -> List<Text> {
  lane = ".name[data-tip^='{model}'] + .track"
  List.filled_by(tab.count(css("{lane} .span")), i => {
    tab.attribute(css("{lane} .span:nth-child({i + 1})"), "aria-label") else ""
  })
}

// The old premium, the new one, and the adjustment with its label.
pub fn figures(tab: BrowserTab) -> List<Text> {
  tab.texts(css(".summary > dl > :not(.adjustment) dd, .summary .adjustment > *"))
}

// Fills in the vehicle's dialog, and sends it.
pub fn enter(tab: BrowserTab, model: Str, plate: Str, body: Str, driver: Str) {
  tab.type("Make and model", model)
  tab.type("Plate", plate)
  tab.type("Body", body)
  tab.type("Main driver", driver)
  tab.click(css("dialog .primary"))
}

pub fn add_driver(tab: BrowserTab, name: Str, band: Str) {
  tab.click("Add a driver")
  tab.type("Name", name)
  tab.type("Age", band)
  tab.click("Add")
}

pub fn issue(tab: BrowserTab) {
  tab.click("Review the notice")
  tab.click("Issue the notice")
  tab.click("Close")
}

pub fn premium(tab: BrowserTab) -> List<Text> { tab.texts(css("#on-file header b")) }
pub fn marks(tab: BrowserTab) -> List<Text> { tab.texts(css(".later .badge")) }
pub fn badges(tab: BrowserTab) -> List<Text> { tab.texts(css("#later .badge")) }
pub fn adjustment(tab: BrowserTab) -> Text { figures(tab)[2..].join(": ") }

// The adjustment with each choice in turn, when there's just one conflict.
pub fn each_adjustment(tab: BrowserTab) -> List<Text> {
  choices(tab).map(title => {
    choose(tab, title)
    adjustment(tab)
  })
}

pub fn enter_the_kia(tab: BrowserTab, button: Str, cover: Str, driver: Str) {
  tab.click(button)
  tab.type("Cover", cover)
  enter(tab, "Kia Niro", "5KIA300", "SUV", driver)
}

// This holder's sample, with only a date on the form.
pub fn blank_form(holder: Str, date: Str) -> BrowserTab {
  tab = open_tab("/")
  tab.click("Clear the form")
  tab.click("Clear")
  tab.click(holder)
  tab.type("Effective date", date)
  tab
}

// Issues September's amendment to Maria's policy, and opens the form on May 12.
pub fn after_september(cover: Str, driver: Str, button: Str = "Replace 4PRT918") -> BrowserTab {
  tab = blank_form("Maria Alvarez", "2026-09-01")
  enter_the_kia(tab, button, cover, driver)
  issue(tab)
  tab.type("Effective date", "2026-05-12")
  tab
}

pub fn open_saved(saved: [u8]) -> BrowserTab {
  tab = open_tab("/")
  tab.store(:unsent, "desk", saved.utf8_lossy())
  tab.reload()
  expect tab.count(role(:alert)) == 0
  tab
}
