import test_tabs { BoundingBox, BrowserTab, css, open_blank_tab, wait }
import ./rules/samples { saved_career, sheet_of, sheets_for }

// Monday's letter in the week that `open_week` begins. It has 29 words and 204 characters, so at 60
// words a minute he speaks from 2 s to 42.8 s, and the pad is taken at 49.8 s.
pub const monday = """
  Dear Captain Babcock, I understand that your department requires trombones. Every customer receives the personal attention of our foreman. Please return the coupon with a modest deposit. Yours faithfully,
  """

// It's muted, since a test that makes a sound has to run in Chromium, which is slower.
pub fn open_saved(
  career: Str,
  notebook: Str? = none,
  has_touch_screen: Bool = false,
) -> BrowserTab {
  tab = open_blank_tab()
  if has_touch_screen { tab.add_touch_screen() }
  tab.store(:local, "career", career)
  tab.store(:local, "notebook", notebook)
  tab.store(:local, "muted", "true")
  tab.visit("/")
  tab.set_frame_rate(10)
  tab
}

// Monday morning of the week with seed 2, at a stride.
pub fn open_week() -> BrowserTab { open_saved(saved_career()) }

// Takes today's letter, and lets the time run out.
pub fn take_letter(tab: BrowserTab, pad: Str) {
  tab.click("Take the letter")
  tab.paste("Your pad", pad)
  wait(80s)
}

// A pad for Monday. "cptn", "dept" and "cust" are misread, "foreman" is missed and "qzx" is extra.
// Of the 25 words that are right, "yr", "rcvs" and "t" save 8 letters.
pub const untidy_pad = """
  dear cptn babcock i understand that yr dept requires trombones every cust rcvs t personal
  attention of our please qzx return the coupon with a modest deposit yours faithfully
  """

// Monday in full, but for three words that are cut off too soon.
pub const clipped_pad =
  monday.replace("your", "yo").replace("requires", "req").replace("foreman", "fore")

pub fn teach(tab: BrowserTab, scrap: Str, word: Str) {
  tab.type("Scrap", scrap)
  tab.type("Means", word)
  tab.press_in("Means", "enter")
}

// Pads for that week's Monday and Tuesday, which pay $0.48 and $0.62.
pub const vowelless_pads: List<Text> = [
  """
    dr cptn babcock i understand t your dept requires trmb every cust receives t personal attention
    of or foreman please return t coupon with a modest deposit yours faithfully
    """,
  """
    dr cptn babcock i regret t your shipment of trmb has been mislaid t fault lies entirely with t
    railway w expect delivery before t end of t season with warm regards
    """,
]

// Opens night school on a week that has those letters.
pub fn open_school(pads: [Text] = vowelless_pads) -> BrowserTab {
  tab = open_saved(saved_career(sheets_for(pads)))
  tab.click("Night school")
  tab
}

pub fn slip_rows(tab: BrowserTab) -> List<Text> {
  tab.texts(css(".slips tbody tr:has(button)")).map(row => row.replace(" Teach it", ""))
}

// The scraps to learn and to forget, and what the ledger would pay before and after.
pub fn advice_of(tab: BrowserTab) -> (Text, Text, Text) {
  (
    tab.texts(css(`[aria-label="She would learn"] .handwriting`)).join(" "),
    tab.texts(css(`[aria-label="She would forget"] .handwriting`)).join(" "),
    tab.texts(css(".advice dd")).join(" to "),
  )
}

// Tuesday morning, after a letter with his longest word, the longest easy scrap and a huge scrap.
pub fn open_after_widest_letter() -> BrowserTab {
  sheet = sheet_of(:monday, "misunderstanding corporations", "m".repeat(980) + " congratulations")
  open_saved(saved_career([sheet]))
}

// A table scrolls inside its sheet, so the page can fit the window while a column is out of sight.
// The rows stop being cards at 769 pixels, and the wages move beside the letter at 900.
pub fn expect_table_fits(tab: BrowserTab, rows: Int) {
  for width in [320, 700, 769, 800, 900, 1280] {
    tab.resize(width, 900)
    wait(1s)
    expect not tab.overflows_horizontally(css("html"))

    heading = tab.bounding_box(css("section:has(table) > h2"))
    (scraps, buttons) = (tab.bounding_boxes(css(".easy")), tab.bounding_boxes(css("tbody button")))
    expect scraps.size == rows and buttons.size == rows
    for box in scraps + buttons {
      expect heading.x <= box.x and box.x + box.width <= heading.x + heading.width
    }

    // Each easy scrap is on one line.
    expect scraps.all(box => 0.0 < box.height < 30.0)
  }
}

pub type Pointer = mouse | finger

// Presses a point of the window, whatever has come to be there.
pub fn press_at(tab: BrowserTab, point: (F64, F64), pointer: Pointer) {
  page = tab.bounding_box(css("html"))
  (x, y) = (point.0 - page.x, point.1 - page.y)
  match pointer {
    :mouse => {
      tab.point_at(css("html"), x, y)
      tab.pointer_down()
      tab.pointer_up()
    }
    :finger => {
      tab.finger_down(css("html"), x, y)
      tab.finger_up()
    }
  }
}

pub fn middle_of(box: BoundingBox) -> (F64, F64) {
  (box.x + box.width / 2.0, box.y + box.height / 2.0)
}

// Monday's dictation, four seconds in.
pub fn start_monday(width: Int, height: Int, has_touch_screen: Bool = false) -> BrowserTab {
  tab = open_saved(saved_career(), has_touch_screen: has_touch_screen)
  tab.resize(width, height)
  tab.set_frame_rate(4)
  tab.click("Take the letter")
  wait(4s)
  tab
}

// Unlike `type`, this leaves the focus, the player's place and the scrolling to the page.
pub fn write(tab: BrowserTab, text: Str) {
  for c in text.chars {
    tab.press(if c == ' ' { "space" } else { "{c}" })
  }
}

pub type Interruption = escape_key | tab_key | pause_button | tap_on_bubble | click_on_title

pub fn pause(tab: BrowserTab, interruption: Interruption) {
  match interruption {
    :escape_key => tab.press("escape")
    :tab_key => tab.press("tab")
    :pause_button => tab.click("Pause")
    :tap_on_bubble => tab.tap(css(".bubble"))
    :click_on_title => tab.click(css("h1"))
  }

  expect tab.is_disabled("Your pad")
}

pub fn expect_full_pay(tab: BrowserTab) {
  tab.click("Skip to the end")
  expect tab.is_visible("29 of 29 words right") and tab.texts(css(".total dd")) == ["$0.58"]
}
