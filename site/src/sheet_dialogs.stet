// The researcher's forms for a candidate and for a criterion. `saved` is none while adding one.
import calls
import drafts
import editing { Draft }
import widgets/dialog
import ../../share/sheet { Candidate, Criterion, Rating, Sheet }
import ../../src/scoring
import ./charts { Swatch }
import ./layout { Field, FormButtons }
import ./unsaved

pub view CandidateDialog(id: Text, sheet: Sheet, saved: Candidate?, on.close) {
  <dialog.Dialog aria-label="Candidate" class="candidate" on.close={on.close()}>
    if saved is some(candidate) {
      <CandidateEditor id={id} sheet={sheet} saved={candidate} on.close={on.close()}/>
    } else {
      <NewCandidate id={id} sheet={sheet} on.close={on.close()}/>
    }
  </dialog.Dialog>
}

view NewCandidate(id: Text, sheet: Sheet, on.close) {
  var draft = Draft<Candidate>.blank().preset((edit new) => new.ratings.set(sheet.blank_ratings()))

  <form
    edits={edit @draft}
    key={id}
    on.submit={
      await Server.scoring.add_candidate(id, form)
      on.close()
    }
  >
    <h2>"Add a candidate"</h2>
    <CandidateFields candidate={edit @draft} criteria={sheet.criteria}/>
    <drafts.Autosave name={unsaved.new_candidate_draft}/>
    <FormButtons submit="Add" on.cancel={on.close()}/>
  </form>
}

view CandidateEditor(id: Text, sheet: Sheet, saved: Candidate, on.close) {
  var draft = Draft.of(saved)
  live decision = calls.deciding_on(saved)

  <form
    edits={edit @draft}
    key={saved.id}
    on.submit={
      await Server.scoring.edit_candidate(id, saved.id, form)
      on.close()
    }
  >
    <EditorHeading
      name={saved.name}
      on.remove={await Server.scoring.remove_candidate(id, @decision.seen)}
    />
    <CandidateFields candidate={edit @draft} criteria={sheet.criteria}/>
    <drafts.Autosave name={unsaved.candidate_draft(saved.id)}/>
    <FormButtons submit="Save" on.cancel={on.close()}/>
  </form>
}

view CandidateFields(edit candidate: Draft<Candidate>, criteria: List<Criterion>) {
  <Field label="Name" value={edit @candidate.name} required autofocus/>
  <Field label="Note (optional)" value={edit @candidate.note}/>
  for row, rating in @candidate.ratings {
    at = criteria.find_where(it => it.id == rating.criterion_id.text()) else continue
    <RatingFields rating={edit @candidate.ratings[row]} name={criteria[at].name} criterion={at}/>
  }
}

view RatingFields(edit rating: Draft<Rating>, name: Str, criterion: Int) {
  <div class="rating">
    <strong><Swatch criterion={criterion}/>{name}</strong>
    <input
      aria-label="{name} score"
      inputmode="numeric"
      placeholder="0–10"
      value={edit @rating.score}
    />
    <input
      aria-label="{name} evidence"
      placeholder="The fact behind the score (optional)"
      value={edit @rating.evidence}
    />
  </div>
}

pub view CriterionDialog(id: Text, saved: Criterion?, on.close) {
  <dialog.Dialog aria-label="Criterion" on.close={on.close()}>
    if saved is some(criterion) {
      <CriterionEditor id={id} saved={criterion} on.close={on.close()}/>
    } else {
      <NewCriterion id={id} on.close={on.close()}/>
    }
  </dialog.Dialog>
}

view NewCriterion(id: Text, on.close) {
  var draft = Draft<Criterion>.blank()

  <form
    edits={edit @draft}
    key={id}
    on.submit={
      await Server.scoring.add_criterion(id, form)
      on.close()
    }
  >
    <h2>"Add a criterion"</h2>
    <CriterionFields criterion={edit @draft}/>
    <drafts.Autosave name={unsaved.new_criterion_draft}/>
    <FormButtons submit="Add" on.cancel={on.close()}/>
  </form>
}

view CriterionEditor(id: Text, saved: Criterion, on.close) {
  var draft = Draft.of(saved)
  live decision = calls.deciding_on(saved)

  <form
    edits={edit @draft}
    key={saved.id}
    on.submit={
      await Server.scoring.edit_criterion(id, saved.id, form)
      on.close()
    }
  >
    <EditorHeading
      name={saved.name}
      on.remove={await Server.scoring.remove_criterion(id, @decision.seen)}
    />
    <CriterionFields criterion={edit @draft}/>
    <drafts.Autosave name={unsaved.criterion_draft(saved.id)}/>
    <FormButtons submit="Save" on.cancel={on.close()}/>
  </form>
}

view CriterionFields(edit criterion: Draft<Criterion>) {
  <Field label="Name" value={edit @criterion.name} required autofocus/>
  <Field label="What earns a high score? (optional)" value={edit @criterion.hint}/>
  <Field
    label="Minimum score (optional)"
    inputmode="numeric"
    placeholder="1–10"
    aria-describedby="minimum-help"
    value={edit @criterion.minimum}
  />
  <p id="minimum-help" class="muted">"A candidate that scores below the minimum is ruled out."</p>
}

view EditorHeading(name: Text, on.remove) {
  fn ask_and_remove() {
    detail = "Its scores go with it."
    if await dialog.confirm("Remove {name}?", detail, accept: "Remove it", is_destructive: true) {
      await on.remove()
    }
  }

  <header class="row">
    <h2>"Edit {name}"</h2>
    <button type="button" class="ghost danger end" on.click={await ask_and_remove()}>
      "Remove"
    </button>
  </header>
}
