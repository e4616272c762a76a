// Says where a shortlist stands, and gives the researcher the buttons that move it on.
import calls
import icons { Icon }
import widgets/dialog
import ../../src/board { Board }
import ../../src/stages

pub view NextStep(board: Board) {
  match board.stage {
    :scoring => <WhileScoring board={board}/>
    else => <WhileWeighting board={board}/>
  }
}

view WhileScoring(board: Board) {
  live missing = board.sheet.what_is_missing()
  live decision = calls.deciding_on(board.sheet)

  fn open_weighting() {
    detail = "This locks the criteria, the candidates and their scores for good."
    if await dialog.confirm("Open weighting?", detail, accept: "Lock the scores") {
      await Server.stages.open_weighting(board.id, @decision.seen)
    }
  }

  <div class="callout">
    <Icon name={icons.clipboard_list}/>
    if board.allowed.has(:prepare) {
      <p>
        if @missing is some(missing) {
          <strong>"Gather the facts. "</strong> {missing}
        } else {
          <strong>"Every score is in. "</strong> "Open weighting when you're sure of them."
        }
      </p>
      <button class="primary" disabled={@missing is not none} on.click={await open_weighting()}>
        "Open weighting"
      </button>
    } else {
      <p>
        <strong>"{board.researcher} is still scoring. "</strong>
        "You'll get 100 points to spread once the scores are locked."
      </p>
    }
  </div>
}

view WhileWeighting(board: Board) {
  live weighed = board.members.count(member => member.has_weighed)

  <div class="callout">
    <Icon name={icons.lock}/>
    <p>
      if board.members.is_empty() {
        <strong>"Nobody has joined yet. "</strong> "Invite the people who have a say."
      } else {
        <strong>"Weights are in from {@weighed} of {board.members.size}. "</strong>
        if board.is_researcher {
          "They're sealed until you reveal them."
        } else {
          "They're sealed until {board.researcher} reveals them."
        }
      }
    </p>
  </div>
}
