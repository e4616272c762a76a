// Where a member spreads their points, and watches their favorite change as they do.
import calls
import drafts
import editing { Draft }
import locale
import widgets/toasts
import ../../share/points { Points, budget, scaled_to_budget, spent }
import ../../share/running { Standing }
import ../../share/sheet { Sheet }
import ../../share/visible
import ../../share/weights_status { WeightsStatus }
import ../../src/weighing
import ./charts { Ranking, Swatch, WeightsBar }

pub view WeightsPanel(
  id: Text,
  sheet: Sheet,
  standings: List<Standing>,
  saved: List<Points>,
  status: WeightsStatus,
) {
  var draft = Draft.of(saved)

  // A blank field is 0 points. While another doesn't read, nothing may be worked out from `given`.
  live misread = @draft.find_where(part => part.value() is none and visible.has_ink(part.text()))
  live given: List<Points> = @draft.map(part => part.value() else 0)
  live left = budget - spent(@given)
  live decision = calls.deciding_on(saved)

  <div class="columns weighing">
    <form
      class="card"
      edits={edit @draft}
      key={id}
      on.submit={
        await Server.weighing.save(id, form)
        toasts.show("Your weights are in.", kind: :success)
      }
    >
      <header class="row">
        <h2>"What matters to you?"</h2>
        <Balance
          left={@left}
          is_saved={@given == saved}
          status={status}
          misread={@misread.map(at => Text(sheet.criteria[at].name))}
        />
      </header>
      if status is :carried_over {
        <p class="muted">
          "Your points are carried over from an earlier round. Saving keeps the points shown here, and counts you as having weighed in."
        </p>
      }
      <WeightsBar criteria={sheet.criteria} weights={points.as_numbers(@given)}/>
      for at, criterion in sheet.criteria {
        // allow(old-index): The criteria are locked, so the points never move.
        <Slider part={edit @draft[at]} sheet={sheet} position={at}/>
      }
      <drafts.Autosave name="weights"/>
      <footer>
        if status.is_counted() {
          <button
            type="button"
            class="ghost"
            on.click={
              await Server.weighing.take_back(id, @decision.seen)
              form.reset()
            }
          >
            "Take back"
          </button>
        }
        if @misread is none and @left == budget {
          <button type="button" on.click={@draft.set(scaled_to_budget(@given.map(_ => Points(1))))}>
            "Spread evenly"
          </button>
        } else if @misread is none and @left != 0 {
          <button type="button" on.click={@draft.set(scaled_to_budget(@given))}>
            "Scale to 100"
          </button>
        }
        <button class="primary" disabled={@misread is none and @left != 0}>
          "Save my weights"
        </button>
      </footer>
    </form>
    <Preview sheet={sheet} standings={standings} given={@given} is_misread={@misread is not none}/>
  </div>
}

view Balance(left: Int, is_saved: Bool, status: WeightsStatus, misread: Text?) {
  live is_spent = left == 0 and misread is none
  live is_done = is_saved and status is not :carried_over

  <span
    role="status"
    class="balance badge end"
    class.danger={left < 0 or misread is not none}
    class.success={@is_spent and @is_done}
    class.warning={@is_spent and not @is_done}
  >
    if misread is some(name) {
      "{name} needs a whole number from 0 to 100"
    } else if left > 0 {
      "{left.with_noun("point", "points")} left"
    } else if left < 0 {
      "{(-left).with_noun("point", "points")} too many"
    } else if @is_done {
      "All 100 saved"
    } else if is_saved {
      "All 100 carried over"
    } else {
      "All 100 spent, not saved yet"
    }
  </span>
}

view Slider(edit part: Draft<Points>, sheet: Sheet, position: Int) {
  live criterion = sheet.criteria[position]
  live current: Points = @part.value() else 0

  <div class="slider criterion-{position}">
    <div>
      <strong><Swatch criterion={position}/>{@criterion.name}</strong>
      <small class="muted">{@criterion.hint}</small>
      if minimum_in_words(sheet, position) is some(words) { <small class="minimum">{words}</small> }
    </div>
    <input
      type="range"
      min="0"
      max="100"
      aria-label="{@criterion.name} slider"
      value={@current}
      on.input={@part.set(value)}
    />
    <input
      inputmode="numeric"
      aria-label="{@criterion.name} points"
      value={edit @part}
      on.change={if not visible.has_ink(@part.text()) { @part.set(0) }}
    />
  </div>
}

fn minimum_in_words(sheet: Sheet, at: Int) -> Text? {
  criterion = sheet.criteria[at]
  minimum = try criterion.minimum
  failing: List<Text> = sheet.candidates.filter_map(candidate => {
    score = try candidate.ratings[at].score
    if criterion.rules_out(score) { some("{candidate.name} ({score})") } else { none }
  })

  if failing.is_empty() { return "Minimum {minimum}" }
  "Minimum {minimum}, missed by {locale.list(failing)}"
}

view Preview(sheet: Sheet, standings: List<Standing>, given: List<Points>, is_misread: Bool) {
  <div class="card stack preview">
    <hgroup>
      <h2>"Your ranking"</h2>
      <p>"Each total is a candidate's scores times your points."</p>
    </hgroup>
    if is_misread {
      <p class="empty">"Correct your points to see who comes first."</p>
    } else if spent(given) == 0 {
      <p class="empty">"Give out some points to see who comes first."</p>
    } else {
      <Ranking sheet={sheet} standings={standings} weights={points.as_numbers(given)}/>
    }
  </div>
}
