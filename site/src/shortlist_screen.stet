// One shortlist, as its researcher or a member sees it.
import widgets/tabs
import ../../src/board
import ./layout { Shell }
import ./next_step { NextStep }
import ./scores_panel { ScoresPanel }
import ./shortlist_menu { ShortlistMenu }
import ./stage_marks { Stepper }
import ./team_panel { TeamPanel }

table Tab | label: Str {
  scores  | "Scores"
  team    | "Team"
}

view ShortlistScreen(id: Text, edit tab: Tab = :scores) at "/shortlists/{id}" in Shell {
  live board = await Server.board.get(id)

  <title>{@board.details.title}</title>
  <header class="shortlist-header">
    <hgroup>
      <h1>{@board.details.title}</h1>
      if not @board.details.brief.is_blank() { <p class="prose-text">{@board.details.brief}</p> }
    </hgroup>
    <ShortlistMenu board={@board}/>
  </header>
  <Stepper stage={@board.stage}/>
  <NextStep board={@board}/>
  <tabs.Tabs
    id="parts"
    aria-label="Parts of this shortlist"
    items={Tab.all}
    selected={@tab}
    on.select={@tab = value}
  >
    view label(item) { {item.label} }
  </tabs.Tabs>
  <tabs.Panel id="parts" class="panel">
    match @tab {
      :scores => <ScoresPanel board={@board}/>
      :team => <TeamPanel board={@board}/>
    }
  </tabs.Panel>
}
