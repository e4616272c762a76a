// The things that a researcher seldom does to a shortlist.
import calls
import editing { Draft }
import icons { Icon }
import router
import widgets/dialog
import widgets/menus
import ../../src/board { Board }
import ../../src/shortlists { Details }
import ./layout { Field, FormButtons }

pub view ShortlistMenu(board: Board) {
  live on_sheet = calls.deciding_on(board.sheet)
  var is_renaming = false

  fn delete() {
    if await dialog.confirm(
      "Delete this shortlist?",
      detail: "Its scores go with it, for everyone.",
      accept: "Delete it",
      is_destructive: true,
    ) {
      await Server.shortlists.delete(board.id, @on_sheet.seen)
      router.replace("/")
    }
  }

  if board.allowed.has(:prepare) {
    <menus.Menu aria-label="More" class="icon">
      view label() { <Icon name={icons.ellipsis}/> }
      <menus.MenuItem on.click={@is_renaming = true}>"Edit title and background"</menus.MenuItem>
      <menus.MenuItem on.click={await delete()}>"Delete"</menus.MenuItem>
    </menus.Menu>
  }
  if @is_renaming {
    <RenameDialog id={board.id} details={board.details} on.close={@is_renaming = false}/>
  }
}

view RenameDialog(id: Text, details: Details, on.close) {
  var draft = Draft.of(details)

  <dialog.Dialog aria-label="Title and background" on.close={on.close()}>
    <form
      edits={edit @draft}
      key={id}
      on.submit={
        await Server.shortlists.rename(id, form)
        on.close()
      }
    >
      <h2>"Title and background"</h2>
      <Field label="What are you choosing?" value={edit @draft.title} required autofocus/>
      <label>"Background (optional)" <textarea value={edit @draft.brief}></textarea></label>
      <FormButtons submit="Save" on.cancel={on.close()}/>
    </form>
  </dialog.Dialog>
}
