// The file that a team downloads. It's made from the board alone, so it can't tell anyone more than
// the server lets them see.
import browser
import csv
import icons { Icon }
import unicode
import ../../share/points
import ../../share/running { Standing }
import ../../share/sheet { Candidate, Score, Sheet }
import ../../share/tally
import ../../src/board { Board }
import ./names { member_name }
import ./results_panel { TotalsRow, candidate_heading, totals_rows }
import ./scores_panel { criterion_heading }
import ./stage_marks
import ./standings { why_out }

pub view DownloadButton(id: Text) {
  // On a phone, the word would leave little room for the title.
  <button aria-label="Download" on.click={await download(id)}>
    <Icon name={icons.download}/><span class="wide-only">"Download"</span>
  </button>
}

// The screen may be out of date, or its viewer off the team by now, so this asks the server again.
fn download(id: Text) {
  shown = await Server.board.get(id)
  name = "{shown.details.title}.csv"
  Files.download(File([as_csv(rows(shown))], name, type: "text/csv"))
}

type Row = List<Text>

fn as_csv(all_rows: [Row]) -> Text {
  // Any column can hold a name, which has to stay as it's written. Plain digits are still numbers.
  width = all_rows.map(row => row.size).max() else 0
  var writer = csv.Writer.for_people(',', List.filled(width, csv.ColumnFormat.words))
  for row in all_rows { writer.write_row(row.map(uncovered)) }

  // Without this mark, Excel garbles accents.
  "\u{feff}{writer.take_text()}"
}

// A spreadsheet may skip NULs and leading spaces, and find a formula behind them that the writer
// didn't mark.
fn uncovered(cell: Text) -> Text { unicode.trim(cell.replace("\0", "")) }

const empty_row: Row = []

fn rows(shown: Board) -> List<Row> {
  facts = summary_block(shown) + [empty_row] + scores_block(shown)
  listed = listed_weights(shown)
  if listed.is_empty() { facts } else { facts + [empty_row] + weights_block(shown, listed) }
}

fn summary_block(shown: Board) -> List<Row> {
  var block: List<Row> = [
    ["Shortlist", shown.details.title],
    ["Stage", stage_marks.label(shown.stage)],
  ]

  if shown.choice is some(choice) {
    var row: Row = ["Choice", choice.candidate]
    if not choice.reason.is_blank() { row.push(choice.reason) }
    block.push(row)
  }

  block
}

fn scores_block(shown: Board) -> List<Row> {
  sheet = shown.sheet
  heading: Row = ["Candidate"] + sheet.criteria.map(criterion_heading) + ["Standing"]
  [heading] + List.filled_by(sheet.candidates.size, at => {
    candidate_row(sheet, sheet.candidates[at], shown.standings[at])
  })
}

fn candidate_row(sheet: Sheet, candidate: Candidate, standing: Standing) -> Row {
  scores = candidate.ratings.map(rating => score_cell(rating.score))
  [Text(candidate.name)] + scores + [why_out(sheet, candidate, standing) else "In the running"]
}

fn score_cell(score: Score?) -> Text {
  if score is some(given) { "{given}" } else { "" }
}

// Until the reveal a member has only their own weights, and calling off hides even those.
fn listed_weights(shown: Board) -> List<TotalsRow> {
  if shown.results is some(results) { return totals_rows(shown, results) }
  if shown.stage is not :weighting { return [] }
  me = shown.members.first_where(it => it.is_me and it.has_weighed) else return []
  [own_row(shown, me.id)]
}

fn own_row(shown: Board, id: Str) -> TotalsRow {
  weights = points.as_numbers(shown.my_points)
  totals = tally.totals(shown.sheet.scores(), weights)
  favorites = tally.leaders(totals, shown.standings.map(it => it is :running))
  TotalsRow { id, name: member_name(shown, id), weights, totals, favorites }
}

fn weights_block(shown: Board, listed: [TotalsRow]) -> List<Row> {
  sheet = shown.sheet
  criteria = sheet.criteria.map(it => Text(it.name))
  candidates = List.filled_by(sheet.candidates.size, at => candidate_heading(shown, at))
  heading: Row = ["Weights"] + criteria + candidates + ["Favorite"]
  [heading] + listed.map(it => weights_row(sheet, it))
}

fn weights_row(sheet: Sheet, whose: TotalsRow) -> Row {
  numbers: Row = (whose.weights + whose.totals).map(number => "{number}")
  [whose.name] + numbers + [sheet.candidate_names(whose.favorites).join(" / ")]
}
