// Who is on the team, who has been invited, and who has gone.
import avatar { Avatar }
import browser
import icons { Icon }
import router
import widgets/combobox
import widgets/dialog
import widgets/toasts
import ../../src/board { Board, FormerMember, Member }
import ../../src/team

pub view TeamPanel(board: Board) {
  <div class="columns">
    <section class="wide stack">
      <h2>"The team"</h2>
      <ul class="list team">
        <li>
          <Avatar name={board.researcher}/>
          <div>{board.researcher}<small>"Researcher · {board.researcher_address}"</small></div>
        </li>
        for member in board.members { <MemberRow board={board} member={member}/> }
        for address in board.invited { <InvitedRow board={board} address={address}/> }
      </ul>
      if not board.gone.is_empty() {
        <h3>"Gone since weighting opened"</h3>
        <ul class="list gone">
          for person in board.gone { <GoneRow person={person}/> }
        </ul>
      }
    </section>
    if board.allowed.has(:manage_team) { <InviteForm id={board.id}/> }
  </div>
}

view MemberRow(board: Board, member: Member) {
  fn remove() {
    if await dialog.confirm(
      "Take {member.name} off the team?",
      accept: "Remove them",
      is_destructive: true,
    ) {
      await Server.team.remove(board.id, member.id)
    }
  }

  fn leave() {
    detail = "You'd need a new invitation to come back."
    if await dialog.confirm("Leave this team?", detail, accept: "Leave it", is_destructive: true) {
      await Server.team.leave(board.id)
      router.replace("/")
    }
  }

  <li>
    <Avatar name={member.name}/>
    <div>
      {member.name}
      <small>
        if member.is_me { "You" } else { "Member" }
        " · {member.address}"
      </small>
    </div>
    match member.weights {
      :carried_over => <span class="badge warning">"Carried over"</span>
      :saved_this_round => <span class="badge success">"Weights in"</span>
      :missing => {
        if member.is_me and board.allowed.has(:leave) {
          <button class="ghost small" on.click={await leave()}>"Leave"</button>
        } else if board.allowed.has(:manage_team) {
          <button class="ghost small" aria-label="Remove {member.name}" on.click={await remove()}>
            "Remove"
          </button>
        }
        if board.stage is not :scoring { <span class="badge">"No weights"</span> }
      }
    }
  </li>
}

view GoneRow(person: FormerMember) {
  how = match person.exit {
    :left => "Left"
    :removed => "Removed"
  }

  <li>
    <Avatar name={person.name} class="absent"/>
    <div>{person.name}<small>"{how} in round {person.round} · {person.address}"</small></div>
  </li>
}

view InvitedRow(board: Board, address: Text) {
  live has_lapsed = board.stage is :decided | :called_off

  <li>
    <Avatar name={address} class="absent"/>
    <div>
      {address}
      <small>
        if @has_lapsed { "Invitation lapsed" } else { "Invited" }
      </small>
    </div>
    if board.allowed.has(:manage_team) {
      <button
        class="ghost small"
        aria-label="Withdraw {address}"
        on.click={await Server.team.withdraw_invitation(board.id, address)}
      >
        "Withdraw"
      </button>
    }
  </li>
}

view InviteForm(id: Text) {
  var chosen: List<combobox.Option> = []

  fn copy_link() {
    link: Text = "{window.origin}/"
    if await Clipboard.write(link) {
      toasts.show("Link copied", kind: :success)
    } else {
      toasts.show("The link couldn't be copied. It's {link}", kind: :error)
    }
  }

  <form
    class="card invite"
    on.submit={
      // allow(unchecked-edit): The form only adds, and starts empty.
      await Server.team.invite(id, form)
      @chosen = []
    }
  >
    <h2>"Invite people"</h2>
    <div>
      <label for="addresses">"Email addresses"</label>
      <combobox.MultiSelect
        id="addresses"
        name="addresses"
        allows_custom={true}
        options={[]}
        chosen={@chosen}
        on.change={@chosen = value}
      />
    </div>
    <p class="muted">
      "We don't email them, so send them the link. Their invitation will be waiting when they sign in with that address."
    </p>
    <footer>
      <button type="button" class="ghost" on.click={await copy_link()}>
        <Icon name={icons.link}/>"Copy link"
      </button>
      <button>"Invite"</button>
    </footer>
  </form>
}
