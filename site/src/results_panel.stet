// The team's favorite, each member's, and the totals behind them.
import locale
import extra/data_table
import ../../share/running { Standing }
import ../../share/sheet { Sheet, top_score }
import ../../src/board { Board }
import ../../src/results { Results }
import ./charts { Ranking, Swatch, WeightsBar }
import ./headings { candidate_heading }
import ./names { distinct_name, member_name }
import ./outcome_card { OutcomeCard }
import ./standings { Costs }
import ./totals { totals_rows }

pub view ResultsPanel(board: Board, results: Results) {
  live absent = board.members
    .filter(member => member.weights is :missing)
    .map(member => member_name(board, member.id))
  live removed = board.gone
    .filter(it => it.exit is :removed)
    .map(it => distinct_name(board, it.name, it.address))

  if not @removed.is_empty() {
    <p class="alert warning removed">
      "Removed from the team after weighting opened: {locale.list(@removed)}."
    </p>
  }
  <div class="columns overview">
    <Verdict sheet={board.sheet} standings={board.standings} results={results}/>
    <CombinedWeights sheet={board.sheet} results={results}/>
  </div>
  <section class="stack">
    <hgroup>
      <h2>"Whose favorite wins, and why"</h2>
      if not @absent.is_empty() {
        <p>"Not counted, with no weights: {locale.list(@absent)}."</p>
      }
    </hgroup>
    <ul class="tiles outcomes">
      for outcome in results.outcomes key outcome.ballot.member_id {
        <OutcomeCard
          sheet={board.sheet}
          name={member_name(board, outcome.ballot.member_id)}
          outcome={outcome}
          is_tie={results.winners.size > 1}
          is_any_out={board.standings.any(it => it is not :running)}
        />
      }
    </ul>
  </section>
  <section class="stack">
    <hgroup>
      <h2>"Every total"</h2>
      <p>"The same scores, times each person's weights. Each row's favorite is marked."</p>
    </hgroup>
    <TotalsTable board={board} results={results}/>
  </section>
}

view Verdict(sheet: Sheet, standings: List<Standing>, results: Results) {
  live names = locale.list(sheet.candidate_names(results.winners))

  <div class="card stack wide">
    <hgroup>
      <h2 class="headline">
        if standings.count(it => it is :running) == 1 {
          "{@names} is the only one left in the running"
        } else if results.winners.size == 1 {
          "{@names} is the team's favorite"
        } else {
          "{@names} tie as the team's favorite"
        }
      </h2>
      <p>
        "Totals under the combined weights, out of {(top_score * results.combined.sum()).with_commas()}."
      </p>
    </hgroup>
    <Costs sheet={sheet} costs={results.costs}/>
    <Ranking sheet={sheet} standings={standings} weights={results.combined}/>
  </div>
}

view CombinedWeights(sheet: Sheet, results: Results) {
  <div class="card stack combined">
    <hgroup>
      <h2>"Combined weights"</h2>
      <p>
        "{results.combined.sum().with_commas()} points from {results.outcomes.size.with_noun("person", "people")}."
      </p>
    </hgroup>
    <WeightsBar criteria={sheet.criteria} weights={results.combined}/>
    <ul class="list">
      for at, criterion in sheet.criteria {
        <li>
          <span><Swatch criterion={at}/>{criterion.name}</span> " "
          <b class="end number">{results.combined[at].with_commas()}</b>
        </li>
      }
    </ul>
  </div>
}

fn totals_columns(board: Board) -> List<data_table.Column> {
  var columns: List<data_table.Column> = [data_table.column("name", "Weights", sortable: false)]
  for at, candidate in board.sheet.candidates {
    label = candidate_heading(board, at)
    columns.push(data_table.column(candidate.id, label, numeric: true, has_data: false))
  }

  columns
}

view TotalsTable(board: Board, results: Results) {
  live rows = totals_rows(board, results)
  live columns = totals_columns(board)
  live table = data_table.table(@rows, row => row.member_id else row.name, @columns)

  <data_table.Table table={@table} label="Every total" cards={false} class="totals pin-first">
    view cell(row, field) {
      if board.sheet.candidates.find_where(it => it.id == field) is some(at) {
        total = row.totals[at]
        if row.favorites.has(at) {
          <mark>{total.with_commas()}</mark>
        } else {
          <span class.muted={board.standings[at] is not :running}>{total.with_commas()}</span>
        }
      } else {
        <span class="who" class.team-row={row.member_id is none}>{row.name}</span>
      }
    }
  </data_table.Table>
}
