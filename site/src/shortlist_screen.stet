// One shortlist, as its researcher or a member sees it.
import widgets/tabs
import ../../share/visible
import ../../src/board { Board }
import ./download { DownloadButton }
import ./layout { Shell }
import ./next_step { NextStep }
import ./results_panel { ResultsPanel }
import ./scores_panel { ScoresPanel }
import ./shortlist_menu { ShortlistMenu }
import ./stage_marks { Stepper }
import ./team_panel { TeamPanel }
import ./weights_panel { WeightsPanel }

table Tab | label: Str {
  results | "Results"
  weights | "Your weights"
  scores  | "Scores"
  team    | "Team"
}

// The first is the one that they need most just now.
fn tabs_for(shown: Board) -> List<Tab> {
  if shown.allowed.has(:weigh) { return [:weights, :scores, :team] }
  match shown.stage {
    :weighting => [:team, :scores]
    :comparing | :decided => [:results, :scores, :team]
    :scoring | :called_off => [:scores, :team]
  }
}

view ShortlistScreen(id: Text, edit tab: Tab? = none) at "/shortlists/{id}" in Shell {
  live board = await Server.board.get(id)
  live offered = tabs_for(@board)
  live selected = @offered.first_where(it => it == @tab) else @offered[0]
  var last_stage = @board.stage

  // A new stage brings everyone to its first tab.
  task follow_stage {
    restart on @board.stage

    if @board.stage != @last_stage { (@tab, @last_stage) = (none, @board.stage) }
  }

  <title>{@board.details.title}</title>
  <header class="shortlist-header">
    <hgroup>
      <h1>{@board.details.title}</h1>
      if visible.has_ink(@board.details.brief) { <p class="prose-text">{@board.details.brief}</p> }
    </hgroup>
    <DownloadButton id={id}/>
    <ShortlistMenu board={@board}/>
  </header>
  <Stepper stage={@board.stage}/>
  <NextStep board={@board}/>
  <tabs.Tabs
    id="parts"
    aria-label="Parts of this shortlist"
    items={@offered}
    selected={@selected}
    on.select={@tab = value}
  >
    view label(item) { {item.label} }
  </tabs.Tabs>
  <tabs.Panel id="parts" class="panel">
    // A panel with a form is hidden and not removed, so that typing survives a look at the scores.
    if @offered.has(:weights) and @board.members.first_where(it => it.is_me) is some(me) {
      <div hidden={@selected is not :weights}>
        <WeightsPanel
          id={id}
          sheet={@board.sheet}
          standings={@board.standings}
          saved={@board.my_points}
          status={me.weights}
        />
      </div>
    }
    if @selected is :results and @board.results is some(results) {
      <ResultsPanel board={@board} results={results}/>
    }
    if @selected is :scores { <ScoresPanel board={@board}/> }
    <div hidden={@selected is not :team}><TeamPanel board={@board}/></div>
  </tabs.Panel>
}
