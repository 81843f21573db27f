// Steps and readings that the page tests share.
import test_tabs { BrowserTab, css }

// Takes a cord as its panel, input and output, as in "red-6-4".
pub fn cell(cord: Str) -> Text { css("#cell-{cord}") }

pub fn click_cells(tab: BrowserTab, cords: [Str]) {
  for cord in cords { tab.click(cell(cord)) }
}

// The cells that match a selector, each named as `cell` takes it.
pub fn cells(tab: BrowserTab, selector: Str) -> List<Text> {
  var found = List<Text>()
  for panel in ["red", "blue", "green"] {
    if tab.count(css(".panel-{panel} .cell{selector}")) == 0 { continue }
    for input in 1..=6 {
      for output in 1..=6 {
        cord = "{panel}-{input}-{output}"
        if tab.count(css("#cell-{cord}{selector}")) == 1 { found.push(cord) }
      }
    }
  }

  found
}

pub fn ticks(tab: BrowserTab) -> List<Text> { cells(tab, "[data-look=ticked]") }

pub fn crosses(tab: BrowserTab) -> List<Text> { cells(tab, "[data-look=crossed]") }
