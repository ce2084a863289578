import test_tabs { BrowserTab, open_blank_tab, wait }

// Monday's letter in the week that `open_week` begins. It has 29 words and 204 characters, so at 60
// words a minute he speaks from 2 s to 42.8 s, and the pad is taken at 49.8 s.
pub const monday = """
  Dear Captain Babcock, I understand that your department requires trombones. Every customer receives the personal attention of our foreman. Please return the coupon with a modest deposit. Yours faithfully,
  """

// It's muted, since a test that makes a sound has to run in Chromium, which is slower.
pub fn open_week() -> BrowserTab {
  tab = open_blank_tab()
  tab.store(:local, "career", `{"week":{"seed":2,"pace":"stride","sheets":[]}}`)
  tab.store(:local, "muted", "true")
  tab.visit("/")
  tab.set_frame_rate(10)
  tab
}

// Takes today's letter, and lets the time run out.
pub fn take_letter(tab: BrowserTab, pad: Str) {
  tab.click("Take the letter")
  tab.paste("Your pad", pad)
  wait(80s)
}

// A pad for Monday. "cptn", "dept" and "cust" are misread, "foreman" is missed and "qzx" is extra.
// Of the 25 words that are right, "yr", "rcvs" and "t" save 8 letters.
pub const untidy_pad = """
  dear cptn babcock i understand that yr dept requires trombones every cust rcvs t personal
  attention of our please qzx return the coupon with a modest deposit yours faithfully
  """

pub fn teach(tab: BrowserTab, scrap: Str, word: Str) {
  tab.type("Scrap", scrap)
  tab.type("Means", word)
  tab.press_in("Means", "enter")
}
