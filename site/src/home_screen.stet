// The first screen, which lists the shortlists that someone is on.
import icons { Icon }
import router
import widgets/dialog
import ../../src/shortlists { Summary }
import ./layout { Field, FormButtons, Shell }
import ./stage_marks { StageBadge }

view HomeScreen() at "/" in Shell {
  live summaries = await Server.shortlists.mine()
  var is_starting = false

  <title>"Your shortlists"</title>
  <header>
    <h1>"Your shortlists"</h1>
    <button class="primary" on.click={@is_starting = true}>
      <Icon name={icons.plus}/>"New shortlist"
    </button>
  </header>
  if @summaries.is_empty() {
    <div class="empty">
      <Icon name={icons.scale}/>
      <h2>"No shortlists yet"</h2>
      <p>
        "Start one to be its researcher. If a teammate invites you to theirs, it shows up here."
      </p>
    </div>
  }
  <ul class="shortlists tiles">
    for summary in @summaries { <SummaryCard summary={summary}/> }
  </ul>
  if @is_starting { <StartDialog on.close={@is_starting = false}/> }
}

view SummaryCard(summary: Summary) {
  <li class="card stack">
    <h2><a href="/shortlists/{summary.id}">{summary.details.title}</a></h2>
    <p class="muted brief">{summary.details.brief}</p>
    <div class="row">
      <StageBadge stage={summary.stage}/>
      <small class="muted end">
        if summary.is_researcher {
          "You're the researcher"
        } else {
          "Researched by {summary.researcher}"
        }
      </small>
    </div>
  </li>
}

view StartDialog(on.close) {
  <dialog.Dialog aria-label="Start a shortlist" on.close={on.close()}>
    <form
      on.submit={
        id = await Server.shortlists.start(form)
        router.push("/shortlists/{id}")
      }
    >
      <h2>"Start a shortlist"</h2>
      <p class="muted">
        "You'll be its researcher: you score the candidates, and your team weighs the criteria."
      </p>
      <Field
        label="What are you choosing?"
        name="title"
        placeholder="A courier for next year"
        required
        autofocus
      />
      <label>"Background (optional)" <textarea name="brief"></textarea></label>
      <FormButtons submit="Start" on.cancel={on.close()}/>
    </form>
  </dialog.Dialog>
}
