// The first screen, which lists the shortlists that someone is on.
import drafts
import editing { Draft }
import icons { Icon }
import router
import widgets/dialog
import ../../src/access { Offer }
import ../../src/shortlists { Details, Summary }
import ../../src/team
import ./layout { Field, FormButtons, Shell }
import ./stage_marks { StageBadge }

view HomeScreen() at "/" in Shell {
  live summaries = await Server.shortlists.mine()
  live offers = await Server.team.my_invitations()
  var is_starting = false

  <title>"Your shortlists"</title>
  <header>
    <h1>"Your shortlists"</h1>
    <button class="primary" on.click={@is_starting = true}>
      <Icon name={icons.plus}/>"New shortlist"
    </button>
  </header>
  for offer in @offers { <OfferRow offer={offer}/> }
  if @summaries.is_empty() and @offers.is_empty() {
    <div class="empty">
      <Icon name={icons.scale}/>
      <h2>"No shortlists yet"</h2>
      <p>
        "Start one to be its researcher. If a teammate invites you to theirs, it shows up here."
      </p>
    </div>
  }
  <ul class="shortlists tiles">
    for summary in @summaries { <SummaryCard summary={summary}/> }
  </ul>
  if @is_starting { <StartDialog on.close={@is_starting = false}/> }
}

view OfferRow(offer: Offer) {
  live id = offer.shortlist_id

  <div class="callout">
    <Icon name={icons.mail_open}/>
    <p class="offer">
      <span>"{offer.researcher} invites you to weigh in on " <strong>{offer.title}</strong></span>
      <small>"If you accept, the team will see your email address."</small>
    </p>
    <div class="row">
      <button
        class="ghost"
        aria-label="Decline {offer.title}"
        on.click={await Server.team.decline(@id)}
      >
        "Decline"
      </button>
      <button
        aria-label="Accept {offer.title}"
        on.click={
          await Server.team.accept(@id)
          router.push("/shortlists/{@id}")
        }
      >
        "Accept"
      </button>
    </div>
  </div>
}

view SummaryCard(summary: Summary) {
  <li class="card stack">
    <h2><a href="/shortlists/{summary.id}">{summary.details.title}</a></h2>
    <p class="muted brief">{summary.details.brief}</p>
    if summary.needs_my_weights { <p class="status warning">"Waiting for your weights"</p> }
    if summary.chosen is some(name) { <p class="status success">"{name} was chosen"</p> }
    <div class="row">
      <StageBadge stage={summary.stage}/>
      <small class="muted end">
        if summary.is_researcher {
          "You're the researcher"
        } else {
          "Researched by {summary.researcher}"
        }
      </small>
    </div>
  </li>
}

view StartDialog(on.close) {
  var draft = Draft<Details>.blank()

  <dialog.Dialog aria-label="Start a shortlist" on.close={on.close()}>
    <form
      edits={edit @draft}
      key={1}
      on.submit={
        id = await Server.shortlists.start(form)
        router.push("/shortlists/{id}")
      }
    >
      <h2>"Start a shortlist"</h2>
      <p class="muted">
        "You'll be its researcher: you score the candidates, and your team weighs the criteria."
      </p>
      <Field
        label="What are you choosing?"
        value={edit @draft.title}
        placeholder="A courier for next year"
        required
        autofocus
      />
      <label>"Background (optional)" <textarea value={edit @draft.brief}></textarea></label>
      <drafts.Autosave name="new shortlist"/>
      <FormButtons submit="Start" on.cancel={on.close()}/>
    </form>
  </dialog.Dialog>
}
