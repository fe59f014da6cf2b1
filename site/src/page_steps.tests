// What the page tests of whole amendments do on the page, and read from it.
import test_tabs { BrowserTab, css }

pub fn choose(tab: BrowserTab, title: Str) {
  tab.click(css(".choices .phrase > span", text: title))
}

pub fn choices(tab: BrowserTab) -> List<Text> { tab.texts(css(".choices .phrase > span")) }
pub fn raised(tab: BrowserTab) -> List<Text> { tab.texts(css(".clash p")) }

// What the timeline says of each span in this vehicle's lane.
pub fn spans(tab: BrowserTab, model: Str) -> List<Text> {
  lane = ".name[data-tip^='{model}'] + .track"
  List.filled_by(tab.count(css("{lane} .span")), i => {
    tab.attribute(css("{lane} .span:nth-child({i + 1})"), "aria-label") else ""
  })
}

// The old premium, the new one, and the adjustment with its label.
pub fn figures(tab: BrowserTab) -> List<Text> {
  tab.texts(css(".summary > dl > :not(.adjustment) dd, .summary .adjustment > *"))
}

// Fills in the vehicle's dialog, and sends it.
pub fn enter(tab: BrowserTab, model: Str, plate: Str, body: Str, driver: Str) {
  tab.type("Make and model", model)
  tab.type("Plate", plate)
  tab.type("Body", body)
  tab.type("Main driver", driver)
  tab.click(css("dialog .primary"))
}

pub fn issue(tab: BrowserTab) {
  tab.click("Review the notice")
  tab.click("Issue the notice")
  tab.click("Close")
}
