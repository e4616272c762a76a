// The things that a researcher seldom does to a shortlist.
import calls
import drafts
import editing { Draft }
import icons { Icon }
import router
import widgets/dialog
import widgets/menus
import ../../src/board { Board }
import ../../src/shortlists { Details }
import ../../src/stages
import ./layout { Field, FormButtons }
import ./unsaved

pub view ShortlistMenu(board: Board) {
  live on_sheet = calls.deciding_on(board.sheet)
  live on_progress = calls.deciding_on(board.progress)
  var is_renaming = false

  fn delete() {
    if await dialog.confirm(
      "Delete this shortlist?",
      detail: "Its scores go with it, for everyone.",
      accept: "Delete it",
      is_destructive: true,
    ) {
      await Server.shortlists.delete(board.id, @on_sheet.seen)
      router.replace("/")
    }
  }

  fn call_off() {
    detail = "No choice can be recorded after that, and the weights are hidden for good."
    if await dialog.confirm(
      "Call off this shortlist?",
      detail,
      accept: "Call it off",
      is_destructive: true,
    ) {
      await Server.stages.call_off(board.id, @on_progress.seen)
    }
  }

  fn start_again() {
    detail = "The copy has these scores and minimums, unlocked, and no weights or drops. Everyone who is on the team or has an invitation is invited to it."
    if await dialog.confirm("Start again from a copy?", detail, accept: "Make the copy") {
      copy_id = await Server.shortlists.start_again(board.id)
      router.push("/shortlists/{copy_id}")
    }
  }

  if board.is_researcher {
    <menus.Menu aria-label="More" class="icon">
      view label() { <Icon name={icons.ellipsis}/> }
      if board.allowed.has(:prepare) {
        <menus.MenuItem on.click={@is_renaming = true}>"Edit title and background"</menus.MenuItem>
      }
      <menus.MenuItem on.click={await start_again()}>"Start again from a copy"</menus.MenuItem>
      if board.allowed.has(:prepare) {
        <menus.MenuItem on.click={await delete()}>"Delete"</menus.MenuItem>
      }
      if board.allowed.has(:call_off) {
        <menus.MenuItem on.click={await call_off()}>"Call off"</menus.MenuItem>
      }
    </menus.Menu>
  }
  if @is_renaming {
    <RenameDialog id={board.id} details={board.details} on.close={@is_renaming = false}/>
  }
}

view RenameDialog(id: Text, details: Details, on.close) {
  var draft = Draft.of(details)

  <dialog.Dialog aria-label="Title and background" on.close={on.close()}>
    <form
      edits={edit @draft}
      key={id}
      on.submit={
        await Server.shortlists.rename(id, form)
        on.close()
      }
    >
      <h2>"Title and background"</h2>
      <Field label="What are you choosing?" value={edit @draft.title} required autofocus/>
      <label>"Background (optional)" <textarea value={edit @draft.brief}></textarea></label>
      <drafts.Autosave name={unsaved.details_draft}/>
      <FormButtons submit="Save" on.cancel={on.close()}/>
    </form>
  </dialog.Dialog>
}
