// Dropping a candidate and bringing it back, and the list of each time that was done.
import drafts
import editing { Draft }
import locale
import widgets/dialog
import ../../share/running { DropReason, LogEntry, Standing }
import ../../share/sheet { Candidate, Sheet }
import ../../src/drops
import ./layout { Field, FormButtons }

pub view DropOrReturnButton(id: Text, candidate: Candidate, standing: Standing, on.drop) {
  fn bring_back() {
    detail = "The team will see this on the Scores tab, for good."
    if await dialog.confirm("Bring {candidate.name} back?", detail, accept: "Bring it back") {
      await Server.drops.bring_back(id, candidate.id)
    }
  }

  match standing {
    :running => <button class="small" aria-label="Drop {candidate.name}" on.click={on.drop()}>
      "Drop"
    </button>
    :dropped(_) => {
      <button class="small" aria-label="Bring back {candidate.name}" on.click={await bring_back()}>
        "Bring back"
      </button>
    }
    :ruled_out(_) => {}
  }
}

pub view DropDialog(id: Text, candidate: Candidate, on.close) {
  var draft = Draft<DropReason>.blank()

  <dialog.Dialog aria-label="Drop a candidate" on.close={on.close()}>
    <form
      edits={edit @draft}
      key={candidate.id}
      on.submit={
        await Server.drops.drop(id, candidate.id, form)
        on.close()
      }
    >
      <h2>"Drop {candidate.name}?"</h2>
      <Field label="Why is it out of the running?" value={edit @draft} required autofocus/>
      <p class="muted">
        "You can bring it back until the shortlist closes. The team will see the drop and its reason for good."
      </p>
      <drafts.Autosave name="drop {candidate.id}"/>
      <FormButtons submit="Drop it" on.cancel={on.close()}/>
    </form>
  </dialog.Dialog>
}

pub view DropLog(sheet: Sheet, log: List<LogEntry>) {
  <section class="stack">
    <h2>"Drops and returns"</h2>
    <ol class="list drop-log">
      for at, entry in log key at {
        candidate = sheet.candidates.first_where(it => it.id == entry.candidate_id)
          else panic("the candidates are locked before any is dropped")
        <li>
          <div>
            <p>
              <strong>{candidate.name}</strong>
              match entry.event {
                :drop(reason) => " dropped: {reason}"
                :bring_back => " brought back"
              }
            </p>
            <small>"Round {entry.round} · {locale.date_time(entry.made_at)}"</small>
          </div>
          if entry.is_after_reveal { <span class="badge warning">"After a reveal"</span> }
        </li>
      }
    </ol>
  </section>
}
