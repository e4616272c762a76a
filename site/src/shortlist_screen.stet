// One shortlist, as its researcher or a member sees it.
import ../../src/board
import ./layout { Shell }
import ./scores_panel { ScoresPanel }
import ./shortlist_menu { ShortlistMenu }
import ./stage_marks { Stepper }

view ShortlistScreen(id: Text) at "/shortlists/{id}" in Shell {
  live board = await Server.board.get(id)

  <title>{@board.details.title}</title>
  <header class="shortlist-header">
    <hgroup>
      <h1>{@board.details.title}</h1>
      if not @board.details.brief.is_blank() { <p class="prose-text">{@board.details.brief}</p> }
    </hgroup>
    <ShortlistMenu board={@board}/>
  </header>
  <Stepper stage={@board.stage}/>
  <ScoresPanel board={@board}/>
}
