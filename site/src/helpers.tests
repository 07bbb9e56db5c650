// Ways to read the page back.
import test_tabs { BrowserTab, css }

// The names on the cards of an era, from the top down.
pub fn column(tab: BrowserTab, era: Str) -> List<Text> {
  tab.texts(css(".era[aria-label='{era}'] .tech .name"))
}

// The turns on a card, for Thrifty, Rusher, Investor and Beeliner.
pub fn turns_on(tab: BrowserTab, card: Str) -> Text {
  tab.texts(css(".tech[data-name='{card}'] .arrival b")).join(" ")
}
