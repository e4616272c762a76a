// The Download button, and the name of the file that it saves.
import browser
import icons { Icon }
import ../../share/visible
import ../../src/board
import ./csv_file
import ./spreadsheet

pub view DownloadButton(id: Text) {
  // On a phone, the word would leave little room for the title.
  <button aria-label="Download" on.click={await download(id)}>
    <Icon name={icons.download}/><span class="wide-only">"Download"</span>
  </button>
}

// The screen may be out of date, or its viewer off the team by now, so this asks the server again.
fn download(id: Text) {
  shown = await Server.board.get(id)
  name = file_name(shown.details.title)
  Files.download(File([csv_file.text_of(spreadsheet.rows(shown))], name, type: "text/csv"))
}

// A disk allows 255 bytes, and a browser adds to the name, as in " (2)" and ".crdownload".
const max_name_bytes = 230

fn file_name(title: Str) -> Text {
  stem = title.first_bytes(max_name_bytes)

  // A browser strips leading dots, which would leave just "csv".
  if visible.has_ink(stem.replace(".", "")) { "{stem}.csv" } else { "Shortlist.csv" }
}
