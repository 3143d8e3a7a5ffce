// What the page says, each part by its name.
import test_tabs { BrowserTab, css, role }

fn text_of(tab: BrowserTab, selector: Str) -> Text {
  [text] = tab.texts(css(selector)) else panic("the page hasn't just one {selector}")
  text
}

// The canvas, as a target for a step.
pub fn river() -> Text { role(:img, "The river") }

pub fn load(tab: BrowserTab) -> Text { text_of(tab, "#load") }

pub fn leaps(tab: BrowserTab) -> Text { text_of(tab, "#leaps") }

pub fn warmth(tab: BrowserTab) -> Text { tab.name_of(css("#warmth")) }

pub fn cubs(tab: BrowserTab) -> List<Text> { tab.texts(css(".cubs li")) }

// All four of those, to compare at once.
pub fn figures(tab: BrowserTab) -> List<Text> { [load(tab), leaps(tab), warmth(tab)] + cubs(tab) }

pub fn advice(tab: BrowserTab) -> Text { text_of(tab, ".advice") }

pub fn is_hurry_lit(tab: BrowserTab) -> Bool { tab.attribute("Hurry", "aria-pressed") == "true" }

// The heading of the dialog that's open, if one is.
pub fn open_dialog(tab: BrowserTab) -> Text? { tab.texts(css("dialog h2")).first() }

pub fn choices(tab: BrowserTab) -> List<Text> { tab.texts(css("dialog button")) }

pub fn highlighted_choice(tab: BrowserTab) -> Text { text_of(tab, "dialog .primary") }

pub fn focused_choice(tab: BrowserTab) -> Text { text_of(tab, "dialog button:focus") }

pub fn result_summary(tab: BrowserTab) -> Text { text_of(tab, "#summary") }

// A river's stars, as the title shows them.
pub fn stars(tab: BrowserTab, river_number: Int) -> Text {
  tab.name_of(css("#river-{river_number} .stars"))
}

// What a press has led to: the title, silence, a dialog, or else the leaps and the par.
pub fn outcome(tab: BrowserTab) -> Text {
  if tab.is_visible(css(".title")) { return "title" }
  if tab.is_visible("Unmute") { return "muted" }
  open_dialog(tab) else leaps(tab)
}
