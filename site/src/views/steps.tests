// Steps that the page tests share.
import test_tabs { BrowserTab, css }
import ../wrenmouth/plan { wrenmouth }

pub fn click_block(tab: BrowserTab, route: Str) {
  tab.click(css("[data-block='{wrenmouth.ways(route)[0].block}']"))
}
