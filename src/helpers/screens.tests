// Reading back what a shortlist's screen shows, and the file that it downloads.
import test_tabs { BrowserTab, css }
import server/scenarios { TestClient }

pub fn count_shown(tab: BrowserTab) -> Text { tab.texts(css(".callout strong")).join("") }

pub fn marks_shown(tab: BrowserTab) -> List<Text> { tab.texts(css(".team .badge")) }

// Presses the button, and returns what its question says under the heading, which it leaves open.
pub fn question_before(tab: BrowserTab, button: Str) -> Text {
  tab.click(button)
  tab.texts(css("dialog p")).join(" ")
}

// Presses Download, and returns the file's text after the mark that tells Excel it's UTF-8.
pub fn press_download(tab: BrowserTab) -> Text {
  earlier = tab.downloads().size
  tab.click("Download")
  files = tab.downloads()
  expect files.size == earlier + 1
  files[earlier].body.utf8()?.strip_prefix("\u{feff}") else panic("the file has no byte-order mark")
}

pub fn file_of(client: TestClient, id: Str) -> Text {
  tab = client.open_tab("/shortlists/{id}")
  text = press_download(tab)
  tab.close()
  text
}
