// How a column is headed, on the screen and in the download.
import ../../share/sheet { Criterion }
import ../../src/board { Board }

pub fn criterion_heading(criterion: Criterion) -> Text {
  minimum = criterion.minimum else return criterion.name
  "{criterion.name} (minimum {minimum})"
}

pub fn candidate_heading(board: Board, at: Int) -> Text {
  name = board.sheet.candidates[at].name
  if board.standings[at] is :running { name } else { "{name} (out)" }
}
