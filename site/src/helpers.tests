// Steps and readings that the page tests share.
import test_tabs { BrowserTab, css }

pub fn choose_job(tab: BrowserTab, number: Int) { tab.click(css("[role=tab]:nth-child({number})")) }
