// What the page tests share.
import test_tabs { BrowserTab, css, open_blank_tab }

// Few frames and a small window keep a long ride cheap.
pub fn open_game(address: Str = "/", width: Int = 960, height: Int = 640) -> BrowserTab {
  tab = open_blank_tab()
  tab.resize(width, height)
  tab.visit(address)
  tab.set_frame_rate(4)
  tab
}

pub fn mount_up(address: Str = "/") -> BrowserTab {
  tab = open_game(address)
  tab.click("Mount up")
  tab
}

// Looks along a row of the canvas for the Whip's yellow coat, and gives the x at which it starts.
pub fn whip_column(tab: BrowserTab) -> Int? {
  for x in 100..900 by 10 {
    color = tab.color_at(css("canvas"), F64(x), 418.0)
    if color.r > 200 and color.g > 140 and color.b < 30 { return x }
  }

  none
}
