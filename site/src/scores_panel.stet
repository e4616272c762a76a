// The shared facts. The researcher edits them here until weighting opens.
import fields
import icons { Icon }
import extra/data_table
import ../../share/running { Standing }
import ../../share/sheet {
  Candidate, Criterion, Rating, Sheet, max_candidates, max_criteria, top_score,
}
import ../../src/board { Board }
import ./charts { Swatch }
import ./drops_panel { DropDialog, DropLog, DropOrReturnButton }
import ./headings { criterion_heading }
import ./sheet_dialogs { CandidateDialog, CriterionDialog }
import ./standings { why_out }

pub view ScoresPanel(board: Board) {
  live may_edit = board.allowed.has(:prepare)

  <Candidates board={board} may_edit={@may_edit}/>
  if not board.drop_log.is_empty() { <DropLog sheet={board.sheet} log={board.drop_log}/> }
  <Criteria id={board.id} sheet={board.sheet} may_edit={@may_edit}/>
}

view Candidates(board: Board, may_edit: Bool) {
  var is_adding = false
  var editing_id: Text? = none
  var dropping_id: Text? = none
  (id, sheet) = (board.id, board.sheet)

  <section class="stack">
    <header class="row">
      <hgroup>
        <h2>"Candidates"</h2>
        <p>"Scores go from 0 to 10, and higher is always better."</p>
      </hgroup>
      if may_edit and sheet.candidates.size < max_candidates {
        <button class="end" on.click={@is_adding = true}>
          <Icon name={icons.plus}/>"Add candidate"
        </button>
      }
    </header>
    <ScoreTable board={board} on.pick={@editing_id = value} on.drop={@dropping_id = value}/>
  </section>
  if @is_adding {
    <CandidateDialog id={id} sheet={sheet} saved={none} on.close={@is_adding = false}/>
  }
  if sheet.candidates.first_where(it => it.id == @editing_id) is some(candidate) {
    <CandidateDialog id={id} sheet={sheet} saved={copy candidate} on.close={@editing_id = none}/>
  }
  if sheet.candidates.first_where(it => it.id == @dropping_id) is some(candidate) {
    <DropDialog id={id} candidate={candidate} on.close={@dropping_id = none}/>
  }
}

data ScoreRow { candidate: Candidate, standing: Standing }

ScoreRow is fields.Fields

fn score_columns(board: Board) -> List<data_table.Column> {
  var columns: List<data_table.Column> = [
    data_table.column("candidate.name", "Candidate", sortable: false, cell_class: "wrap"),
  ]

  for criterion in board.sheet.criteria {
    label = criterion_heading(criterion)
    columns.push(data_table.column(criterion.id, label, cell_class: "wrap", has_data: false))
  }

  if board.allowed.has(:prepare) { columns.push(data_table.actions_column("Edit")) }
  if board.allowed.has(:drop_or_return) {
    columns.push(data_table.actions_column("Drop or bring back", width: 120))
  }

  columns
}

view ScoreTable(board: Board, on.pick: Text, on.drop: Text) {
  live rows = List.filled_by(board.sheet.candidates.size, at => ScoreRow {
    candidate: board.sheet.candidates[at],
    standing: board.standings[at],
  })

  live columns = score_columns(board)
  live table = data_table.table(@rows, row => row.candidate.id, @columns)

  <data_table.Table
    table={@table}
    label="Scores"
    empty="No candidates yet."
    class="scores pin-first"
  >
    view cell(row, field) {
      candidate = row.candidate
      if candidate.ratings.find_where(it => it.criterion_id == field) is some(at) {
        <ScoreCell
          rating={candidate.ratings[at]}
          criterion={board.sheet.criteria[at]}
          position={at}
        />
      } else if field == "actions" and board.allowed.has(:drop_or_return) {
        <DropOrReturnButton
          id={board.id}
          candidate={candidate}
          standing={row.standing}
          on.drop={on.drop(candidate.id)}
        />
      } else if field == "actions" {
        <button
          class="ghost icon"
          aria-label="Edit {candidate.name}"
          on.click={on.pick(candidate.id)}
        >
          <Icon name={icons.pencil}/>
        </button>
      } else {
        <div class="cell">
          <strong>{candidate.name}</strong>
          if why_out(board.sheet, candidate, row.standing) is some(why) {
            <small class="why-out">{why}</small>
          }
          <small>{candidate.note}</small>
        </div>
      }
    }
  </data_table.Table>
}

view ScoreCell(rating: Rating, criterion: Criterion, position: Int) {
  <div class="cell criterion-{position}">
    if rating.score is some(score) {
      <span class="score">
        <b>"{score}"</b>
        <span class="gauge"><span style.width="{100 * score / top_score}%"></span></span>
      </span>
    } else {
      <span class="score"><span class="badge warning">"No score"</span></span>
    }
    if criterion.rules_out(rating.score) { <span class="badge danger">"Below minimum"</span> }
    <small>{rating.evidence}</small>
  </div>
}

view Criteria(id: Text, sheet: Sheet, may_edit: Bool) {
  var is_adding = false
  var editing_id: Text? = none

  <section class="stack">
    <header class="row">
      <h2>"Criteria"</h2>
      if may_edit and sheet.criteria.size < max_criteria {
        <button class="end" on.click={@is_adding = true}>
          <Icon name={icons.plus}/>"Add criterion"
        </button>
      }
    </header>
    <ul class="criteria tiles">
      for at, criterion in sheet.criteria {
        <li class="card">
          <div class="cell">
            <strong><Swatch criterion={at}/>{criterion.name}</strong>
            if criterion.minimum is some(minimum) {
              <span class="minimum">"Minimum {minimum}"</span>
            }
            <small>{criterion.hint}</small>
          </div>
          if may_edit {
            <button
              class="ghost icon"
              aria-label="Edit {criterion.name}"
              on.click={@editing_id = criterion.id}
            >
              <Icon name={icons.pencil}/>
            </button>
          }
        </li>
      }
    </ul>
  </section>
  if @is_adding {
    <CriterionDialog id={id} saved={none} on.close={@is_adding = false}/>
  }
  if sheet.criteria.first_where(it => it.id == @editing_id) is some(criterion) {
    <CriterionDialog id={id} saved={criterion} on.close={@editing_id = none}/>
  }
}
