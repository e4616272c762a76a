// Recording the choice, and the record that stays.
import calls { Seen }
import icons { Icon }
import locale
import widgets/dialog
import ../../src/board { Board, Progress, RecordedChoice }
import ../../src/results { Results }
import ../../src/stages
import ./layout { FormButtons }

pub view ChoiceDialog(board: Board, results: Results, seen: Seen<Progress>, on.close) {
  live candidates = board.sheet.candidates

  // Nothing is picked for them if there's a tie.
  var picked: Text = if results.winners is [only] { board.sheet.candidates[only].id } else { "" }
  live needs_reason =
    not @picked.is_empty() and not results.winners.any(at => @candidates[at].id == @picked)

  <dialog.Dialog aria-label="Record the choice" on.close={on.close()}>
    <form on.submit={await Server.stages.record_choice(board.id, seen, @picked, form)}>
      <h2>"Which did you choose?"</h2>
      <fieldset aria-label="Candidates">
        for at, candidate in @candidates {
          <div class="row">
            <label>
              <input
                type="radio"
                name="picked"
                value={candidate.id}
                checked={@picked == candidate.id}
                on.change={@picked = candidate.id}
                required
              />
              {candidate.name}
            </label>
            if results.winners.has(at) {
              <span class="badge success">
                if results.winners.size > 1 { "Tied for first" } else { "Team's favorite" }
              </span>
            }
          </div>
        }
      </fieldset>
      <label>
        if @needs_reason { "Why go against the weights?" } else { "Reason (optional)" }
        <textarea name="reason"></textarea>
      </label>
      <p class="muted">"This is final, and the whole team will see it."</p>
      <FormButtons submit="Record it" on.cancel={on.close()}/>
    </form>
  </dialog.Dialog>
}

pub view ChoiceRecord(choice: RecordedChoice, researcher: Text) {
  <div class="callout choice">
    <Icon name={icons.badge_check}/>
    <div class="stack">
      <h2 class="headline">"{choice.candidate} was chosen"</h2>
      if not choice.reason.is_blank() { <p class="prose-text">{choice.reason}</p> }
      <small>
        "Recorded by {researcher} on {locale.date_time(choice.made_at)}. "
        if choice.follows_weights {
          "It follows the combined weights."
        } else {
          <strong>"It goes against the combined weights."</strong>
        }
      </small>
    </div>
  </div>
}
