// The devices that the page tests open the page on.
import test_tabs { BrowserTab, open_blank_tab }

pub data Device { width: Int, height: Int, has_touch: Bool = false }

pub const desktop = Device { width: 1280, height: 800 }
pub const phone = Device { width: 390, height: 664, has_touch: true }
pub const tall_phone = Device { width: 390, height: 844, has_touch: true }
pub const sideways_phone = Device { width: 844, height: 390, has_touch: true }
pub const tablet = Device { width: 1024, height: 768, has_touch: true }
pub const touch_screen = Device { ..desktop, has_touch: true }

pub fn open_on(device: Device, address: Str = "/", browser: Str = "tab") -> BrowserTab {
  tab = open_blank_tab(browser: browser)
  if device.has_touch { tab.add_touch_screen() }
  tab.resize(device.width, device.height)
  tab.visit(address)
  tab
}
