// Steps and readings that the page tests share.
import test_tabs { BrowserTab, css, open_blank_tab, open_tab }

// Takes a cord as its panel, input and output, as in "red-6-4".
pub fn cell(cord: Str) -> Text { css("#cell-{cord}") }

pub fn click_cells(tab: BrowserTab, cords: [Str]) {
  for cord in cords { tab.click(cell(cord)) }
}

// The cells that match a selector, each named as `cell` takes it.
pub fn cells(tab: BrowserTab, selector: Str) -> List<Text> {
  var found = List<Text>()
  for panel in ["red", "blue", "green"] {
    if tab.count(css(".panel-{panel} .cell{selector}")) == 0 { continue }
    for input in 1..=6 {
      for output in 1..=6 {
        cord = "{panel}-{input}-{output}"
        if tab.count(css("#cell-{cord}{selector}")) == 1 { found.push(cord) }
      }
    }
  }

  found
}

pub fn ticks(tab: BrowserTab) -> List<Text> { cells(tab, "[data-look=ticked]") }

pub fn crosses(tab: BrowserTab) -> List<Text> { cells(tab, "[data-look=crossed]") }

// The socket whose circle is centered on a point of the drawing, such as "entry-2-5".
fn socket_at(tab: BrowserTab, x: Str, y: Str) -> Text {
  columns = [
    "line", "lamp", "entry-1", "exit-1", "entry-2", "exit-2", "entry-3", "exit-3", "entry-4",
    "exit-4",
  ]
  for column in columns {
    if not is_near(tab, "{column}-1", "cx", x) { continue }
    for socket in 1..=6 {
      if is_near(tab, "{column}-{socket}", "cy", y) { return "{column}-{socket}" }
    }
  }

  "nowhere"
}

fn is_near(tab: BrowserTab, id: Str, attribute: Str, coordinate: Str) -> Bool {
  circle = css("#{id} circle")
  if tab.count(circle) == 0 { return false }
  center = (tab.attribute(circle, attribute) else "").to_float() else panic("no center")
  (center - (coordinate.to_float() else panic("not a number"))).abs() < 0.1
}

// Reads a drawn path back as the sockets that it joins, in order.
pub fn sockets_on(tab: BrowserTab, selector: Str) -> Text {
  path = tab.attribute(css(selector), "d") else panic("no path")
  pieces = path.strip_prefix("M") else panic("no start")
  var joined = List<Text>()
  for piece in pieces.replace("C", "L").split('L') {
    words = piece.words().list()
    joined.push(socket_at(tab, words[words.size - 2], words[words.size - 1]))
  }

  joined.join(" ")
}

pub fn message(tab: BrowserTab) -> Text { tab.texts(css(".message p")).join("") }

pub fn chosen_call(tab: BrowserTab) -> Text { tab.texts(css("[aria-current] .ordinal")).join("") }

// The wiring behind the first notebook. No call uses the last two cords.
pub const first_answer: [Str] = [
  "red-6-4", "blue-1-6", "green-4-1", "blue-4-4", "green-1-4", "red-4-6", "red-2-1", "green-5-2",
  "red-1-3", "blue-6-1", "blue-3-2", "red-3-2", "red-5-5", "green-2-5", "blue-2-5", "green-3-6",
  "blue-5-3", "green-6-3",
]

// What the sign beside the notebook's number says, if it's there.
pub fn seal(tab: BrowserTab) -> Text? {
  if tab.count(css(".seal")) == 0 { none } else { tab.name_of(css(".seal")) }
}

// Opens the page in a browser that has this saved already.
pub fn open_with_save(saved: Str, address: Str = "/", browser: Str = "tab") -> BrowserTab {
  tab = open_blank_tab(browser: browser)
  tab.store(:local, "progress", saved)
  tab.visit(address)
  tab
}

pub fn open_on_phone(width: Int, height: Int, address: Str = "/") -> BrowserTab {
  tab = open_blank_tab()
  tab.add_touch_screen()
  tab.resize(width, height)
  tab.visit(address)
  tab
}

// Tabs of one browser hear of each other's saves at once. These two are kept in separate browsers,
// so that neither hears of anything, and `miss_save` can carry a save across.
pub fn open_unheard_pair(other_address: Str = "/") -> (BrowserTab, BrowserTab) {
  (open_tab("/"), open_tab(other_address, browser: "other"))
}

// What `other` has saved is now in the storage of `tab`, which doesn't hear of it, as if frozen.
pub fn miss_save(tab: BrowserTab, other: BrowserTab) {
  tab.store(:local, "progress", other.stored(:local, "progress"), is_heard: false)
}

// The open logbook's totals, and then each of its rows, without the column of buttons.
pub fn open_leaf(tab: BrowserTab) -> List<Text> {
  (counts, words) = (tab.texts(css(".totals dd")), tab.texts(css(".totals dt")))
  totals = List.filled_by(counts.size, at => "{counts[at]} {words[at]}").join(", ")
  rows = tab.texts(css(".entries tr:has(.row-link) td:not(:last-child)"))
    .chunks(3)
    .map(row => row.join(", "))
  [totals] + rows
}

// Opens the logbook, reads the current shift, and closes it again.
pub fn read_logbook(tab: BrowserTab) -> List<Text> {
  tab.click("Logbook")
  leaf = open_leaf(tab)
  tab.click("Close the logbook")
  leaf
}

pub const empty_leaf: List<Text> = ["0 solved, 0 unaided, 0 begun"]

pub fn open_notebook(tab: BrowserTab) -> Text {
  tab.texts(css("[aria-label=Shift] [aria-pressed=true], .edition")).join(" ")
}

// Gives up a notebook, such as "Day 1", that the open logbook lists.
pub fn give_up_notebook(tab: BrowserTab, name: Str) {
  for label in ["Give up {name}", "Give it up"] { tab.click(label) }
}

// Presses a key, keeps it down while it repeats, and lets it go.
pub fn hold(tab: BrowserTab, key: Str, repeats: Int) {
  tab.key_down(key)
  for _ in 0..repeats { tab.key_repeat(key) }
  tab.key_up(key)
}

// Stet's own notices, such as the one about saving, and then the game's.
pub fn notices(tab: BrowserTab) -> List<Text> { tab.texts(css("#notices p, .toast")) }

pub fn follow_hint(tab: BrowserTab) {
  for label in ["Hint", "Explain", "Write it in"] { tab.click(label) }
}
