// Opens the page with a job, works it and reads it back, for the tests of several modules.
import json { Json }
import test_tabs { BrowserTab, css, open_tab }
import ../form/draft { Draft }

data Stored { is_metric: Bool, metric: Draft, us: Draft }
Stored is Json { is_saved = true }

pub fn open_job(draft: Draft, is_metric: Bool = true) -> BrowserTab {
  (metric, us) = if is_metric { (draft, Draft.blank()) } else { (Draft.blank(), draft) }
  tab = open_tab("/")
  tab.store(:unsent, "jobs", json.encode(Stored { is_metric, metric, us }))
  tab
}

pub fn reaches(tab: BrowserTab) -> List<Text> { tab.texts(css(".reach")) }
pub fn titles(tab: BrowserTab) -> List<Text> { tab.texts(css(".setups .setup-choice")) }

pub fn chosen(tab: BrowserTab) -> Text {
  tab.texts(css(".setups [aria-pressed=true]")).join(" and ")
}

pub fn choose(tab: BrowserTab, index: Int) {
  tab.click(css(".setups .setup-choice:nth-child({index + 1})"))
}

// The words of one of the comparison's cells, with commas between them.
pub fn cell(tab: BrowserTab, table: Str, row: Int, column: Int) -> Text {
  words =
    tab.texts(css("{table} tbody tr:nth-child({row + 1}) > :nth-child({column + 2}) .answer > *"))
  words.join(", ").replace("% of chart", "%")
}

// How many of the two tags on the stage, and the badge above it, say that the chart is fictional.
pub fn fictional_warnings(tab: BrowserTab) -> Int {
  tab.count(css(".stage .tag", showing: "FICTIONAL CHART")) + tab.count(css(".fictional"))
}
