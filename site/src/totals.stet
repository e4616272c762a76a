// The rows of weights and totals, which the results and the download both show.
import fields
import ../../share/labels
import ../../share/points
import ../../share/tally
import ../../src/board { Board }
import ../../src/results { Results }
import ./names { member_name }

pub data TotalsRow {
  member_id: Text?,  // none in the team's row
  name: Text,
  weights: List<Int>,
  totals: List<Int>,
  favorites: List<Int>,
}

pub TotalsRow is fields.Fields

// Returns a row for each member who is counted, and then the team's.
pub fn totals_rows(board: Board, results: Results) -> List<TotalsRow> {
  var rows = results.outcomes.map(it => {
    member_row(board, it.ballot.member_id, it.ballot.weights, it.totals, it.favorites)
  })

  rows.push(TotalsRow {
    member_id: none,
    name: labels.combined_label,
    weights: results.combined,
    totals: tally.totals(board.sheet.scores(), results.combined),
    favorites: results.winners,
  })

  rows
}

// The server sends no totals before the reveal, so the reader's own are worked out here.
pub fn own_row(board: Board, own_id: Str) -> TotalsRow {
  weights = points.as_numbers(board.my_points)
  totals = tally.totals(board.sheet.scores(), weights)
  favorites = tally.leaders(totals, board.standings.map(it => it is :running))
  member_row(board, own_id, weights, totals, favorites)
}

fn member_row(board: Board, id: Str, weights: [Int], totals: [Int], favorites: [Int]) -> TotalsRow {
  TotalsRow { member_id: Text(id), name: member_name(board, id), weights, totals, favorites }
}
