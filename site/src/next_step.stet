// Says where a shortlist stands, and gives the researcher the buttons that move it on.
import calls
import icons { Icon }
import locale
import widgets/dialog
import ../../src/board { Board, ChoiceBasis }
import ../../src/stages
import ./choice { ChoiceDialog, ChoiceRecord }
import ./names { distinct_name, member_name }
import ./unsaved { unsaved_parts }

pub view NextStep(board: Board) {
  match board.stage {
    :scoring => <WhileScoring board={board}/>
    :weighting => <WhileWeighting board={board}/>
    :comparing => <WhileComparing board={board}/>
    :called_off => <CalledOff researcher={board.researcher}/>
    :decided => {
      if board.choice is some(choice) {
        <ChoiceRecord
          board={board}
          choice={choice}
          researcher={distinct_name(board, board.researcher, board.researcher_address)}
        />
      }
    }
  }
}

view WhileScoring(board: Board) {
  live missing = board.sheet.what_is_missing()
  live decision = calls.deciding_on(board.sheet)

  fn open_weighting() {
    var detail =
      "This locks the criteria, their minimums, the candidates and their scores for good."
    parts = unsaved_parts(board.sheet)
    if not parts.is_empty() {
      detail += " You have unsaved changes to {locale.list(parts)} on this device, and they won't count."
    }

    if await dialog.confirm("Open weighting?", detail, accept: "Lock the scores") {
      await Server.stages.open_weighting(board.id, @decision.seen)
    }
  }

  <div class="callout">
    <Icon name={icons.clipboard_list}/>
    if board.allowed.has(:prepare) {
      <p>
        if @missing is some(missing) {
          <strong>"Gather the facts. "</strong> {missing}
        } else {
          <strong>"Every score is in. "</strong> "Open weighting when you're sure of them."
        }
      </p>
      <button class="primary" disabled={@missing is not none} on.click={await open_weighting()}>
        "Open weighting"
      </button>
    } else {
      <p>
        <strong>"{board.researcher} is still scoring. "</strong>
        "You'll get 100 points to spread once the scores are locked."
      </p>
    }
  </div>
}

view WhileWeighting(board: Board) {
  live weighed = board.members.count(it => it.weights is :saved_this_round)
  live carried = board.members.count(it => it.weights is :carried_over)

  fn reveal_weights() {
    // allow(unchecked-edit): Weights come in as they watch, and the question says whose are missing.
    seen = calls.Seen.of(board.progress)
    if await dialog.confirm(
      "Reveal the weights?",
      who_has_not_weighed_in(board),
      accept: "Reveal them",
    ) {
      await Server.stages.reveal_weights(board.id, seen)
    }
  }

  <div class="callout">
    <Icon name={icons.lock}/>
    <p>
      if board.members.is_empty() {
        <strong>"Nobody has joined yet. "</strong> "Invite the people who have a say."
      } else {
        <strong>
          if board.progress.round > 1 { "Round {board.progress.round}. " }
          "Weights are in from {@weighed} of {board.members.size}"
          if @carried > 0 { ", with {@carried} carried over" }
          ". "
        </strong>
        if board.is_researcher {
          "They're sealed until you reveal them."
        } else {
          "They're sealed until {board.researcher} reveals them."
        }
      }
    </p>
    if board.allowed.has(:reveal_weights) {
      <button
        class="primary"
        disabled={board.progress.counted.is_empty()}
        on.click={await reveal_weights()}
      >
        "Reveal the weights"
      </button>
    }
  </div>
}

fn who_has_not_weighed_in(board: Board) -> Text {
  waiting =
    board.members.filter(it => it.weights is :missing).map(it => copy it.name) + board.invited
  carried =
    board.members.filter(it => it.weights is :carried_over).map(it => member_name(board, it.id))
  if waiting.is_empty() and carried.is_empty() {
    return "Everyone has weighed in. The whole team will see the results."
  }

  var sentences = List<Text>()
  if not waiting.is_empty() {
    sentences.push("This closes weighting without {locale.list(waiting)}.")
  }

  if not carried.is_empty() {
    sentences.push(
      "Weights are carried over for {locale.list(carried)}, so their earlier weights will count."
    )
  }

  sentences.join(" ")
}

view WhileComparing(board: Board) {
  live decision = calls.deciding_on(board.progress)
  live choosing =
    calls.deciding_on(ChoiceBasis { progress: board.progress, drop_log_size: board.drop_log.size })
  var is_choosing = false

  fn reopen() {
    detail = "The results are hidden while members change their weights. The scores stay locked."
    if await dialog.confirm("Start another round?", detail, accept: "Reopen weighting") {
      await Server.stages.reopen_weighting(board.id, @decision.seen)
    }
  }

  <div class="callout">
    <Icon name={icons.messages_square}/>
    <p>
      <strong>"The weights are revealed. "</strong>
      if board.is_researcher {
        "Talk through where you differ, and then record the choice."
      } else {
        "Talk through where you differ, and then {board.researcher} records the choice."
      }
    </p>
    if board.allowed.has(:conclude) {
      <div class="row">
        <button on.click={await reopen()}>"Another round"</button>
        <button class="primary" on.click={@is_choosing = true}>"Record the choice"</button>
      </div>
    }
  </div>
  if @is_choosing and board.results is some(results) {
    <ChoiceDialog
      board={board}
      results={results}
      seen={@choosing.seen}
      on.close={@is_choosing = false}
    />
  }
}

view CalledOff(researcher: Text) {
  <div class="callout">
    <Icon name={icons.ban}/>
    <p><strong>"{researcher} called this off. "</strong> "No choice was made."</p>
  </div>
}
