// Fingers on the island. Places are in pixels from the window's top left corner.
import test_tabs { BrowserTab, css, wait }
import ../helpers { open_window, remove_stop }

with test_tabs

type Pixel = (Int, Int)

// Where these are when a phone opens the page.
const bandstand: Pixel = (250, 581)

fn open_phone() -> BrowserTab {
  tab = open_window(390, 844, has_touch: true)
  tab.tap("Pause")
  tab
}

fn put_down(tab: BrowserTab, at: Pixel, finger: Int = 1) {
  tab.finger_down(css("main"), F64(at.0), F64(at.1), finger: finger)
}

fn touch(tab: BrowserTab, at: Pixel) {
  put_down(tab, at)
  tab.finger_up()
}

fn card_title(tab: BrowserTab) -> Text { tab.texts(css(".details h2")).join("") }

fn shows_stop(tab: BrowserTab, rule: Str, popularity: Int) -> Bool {
  tab.is_checked(rule) and tab.value("Popularity") == "{popularity}"
}

// ## A tap presses nothing that appears under it

test "a tap on a park opens its card as it was, and the next tap works at once" {
  set_time_limit(5m)
  tab = open_phone()
  for at in [bandstand, (250, 600), (250, 650)] {
    tab.press("escape")
    touch(tab, at)
    expect card_title(tab) == "Bandstand" and shows_stop(tab, "until it's empty", 40)
  }

  tab.tap("only those present on arrival")
  expect shows_stop(tab, "only those present on arrival", 40)
}

test "a stop that's placed by a tap has the usual rule and popularity" {
  set_time_limit(5m)
  tab = open_phone()
  for at in [(250, 610), (250, 655)] {
    remove_stop(tab, "Bandstand")
    tab.tap("Place a stop")
    touch(tab, at)
    expect card_title(tab) == "Bandstand" and shows_stop(tab, "only those present on arrival", 50)
    tab.tap("Close")
  }
}
