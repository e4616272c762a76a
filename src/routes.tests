// The rules would hold on a server that refused everything. So this takes generated steps on both
// the server and a plain model of NOTES.md, which have to accept the same ones and show the same
// board. At the end, everyone's download has to match the model too, as does who the page says has
// weighed in.
import calls { Edit, Seen }
import csv
import test_tabs
import server/scenarios { TestClient, kill, start }
import ../share/points { Points }
import ../share/sheet { Minimum }
import ./account { joined }
import ./board { Exit, Stage }
import ./helpers/couriers { scored_shortlist }
import ./helpers/moves { basis_now, dropping, member_id_of, returning, seated, setting_minimum }
import ./helpers/screens { count_shown, file_of, marks_shown, question_before }
import ./main { play }

type Person = rita | ann | bo
type Courier = acme | bolt | cedar
type Spread = on_price | on_speed | tied | short

// Support's minimum rules out nobody, then Acme, and then all but Cedar.
table Bar | minimum: Minimum? {
  unset   | none
  equal   | 4
  mild    | 5
  harsh   | 7
}

type Move =
  | set_minimum(Bar)
  | drop(Courier, has_reason: Bool)
  | bring_back(Courier)
  | open
  | weigh(Spread)
  | take_back
  | show
  | reopen
  | choose(Courier, has_reason: Bool)
  | call_off
  | invite_bo
  | remove_bo
  | accept
  | leave

// Most steps are by someone in the right role, or few runs would get far.
type Actor = usual | other_member | wrong_role
data Step { move: Move, actor: Actor = :usual }
type Steps = List<Step> where it.size <= 20

fn Step.person(self) -> Person {
  is_for_members = @move is :weigh(_) | :take_back | :accept | :leave
  if is_for_members == (@actor is :wrong_role) { return :rita }
  if @actor is :usual { :ann } else { :bo }
}

table spread_points(spread: Spread) -> List<Points> {
  :on_price => [70, 10, 20]
  :on_speed => [10, 30, 60]
  :tied     => [0, 50, 50]
  :short    => [33, 33, 33]
}

// ## The model

// On Price, Support and Speed.
table Courier.scores(self) -> List<Int> {
  :acme  => [9, 4, 5]
  :bolt  => [5, 6, 9]
  :cedar => [6, 9, 6]
}

// Each list has an item for each Person. Someone with no weights has all zeros.
data Model {
  stage: Stage = :scoring,
  round: Int = 0,
  is_seated: List<Bool> = [false, true, true],
  weights: List<List<Points>> = [[0, 0, 0], [0, 0, 0], [0, 0, 0]],
  saved_in: List<Int> = [0, 0, 0],                // the round of their last save
  went: List<(Exit, Int)?> = [none, none, none],  // how, and in which round
  is_bo_invited: Bool = false,
  chosen: Courier? = none,
  has_reason: Bool = false,
  minimum: Int = 0,
  dropped: List<Courier> = [],
  was_revealed: Bool = false,
  lines: List<Line> = [],
}

data Line { courier: Text, is_drop: Bool, round: Int, is_marked: Bool }

fn Model.runners(self) -> List<Courier> {
  Courier.all.filter(it => it.scores()[1] >= @minimum and not @dropped.has(it))
}

fn Model.has_weighed(self, person: Person) -> Bool { @weights[Int(person)] != [0, 0, 0] }

fn Model.has_weighed_this_round(self, person: Person) -> Bool {
  @has_weighed(person) and @saved_in[Int(person)] == @round
}

fn Model.mark(self, person: Person) -> Text {
  if not @has_weighed(person) { return "No weights" }
  if @has_weighed_this_round(person) { "Weights in" } else { "Carried over" }
}

// Only Bo can rejoin, so this is also the order in which they joined.
fn Model.members(self) -> List<Person> { Person.all.filter(it => @is_seated[Int(it)]) }

fn Model.points_from(self, people: [Person]) -> List<Int> {
  List.filled_by(3, at => people.sum(it => Int(@weights[Int(it)][at])))
}

fn Model.total(self, courier: Courier, people: [Person]) -> Int {
  (scores, given) = (courier.scores(), @points_from(people))
  scores[0] * given[0] + scores[1] * given[1] + scores[2] * given[2]
}

fn Model.favorites(self, people: [Person]) -> List<Courier> {
  @runners().filter(it => @runners().all(rival => @total(rival, people) <= @total(it, people)))
}

fn Model.winners(self) -> List<Int> { @favorites(Person.all).map(it => Int(it)) }

fn Model.accepts(self, person: Person, move: Move) -> Bool {
  (is_researcher, is_member) = (person is :rita, @is_seated[Int(person)])
  if @stage is :decided | :called_off { return false }
  match move {
    :set_minimum(_) => is_researcher and @stage is :scoring
    :drop(courier, has_reason) => is_researcher
      and @stage is not :scoring
      and has_reason
      and @runners().has(courier)
      and @runners().size > 1
    :bring_back(courier) => is_researcher and @dropped.has(courier)
    :open => is_researcher and @stage is :scoring and @runners().size >= 2
    :weigh(spread) => is_member and @stage is :weighting and spread is not :short
    :take_back => is_member and @stage is :weighting
    :show => is_researcher and @stage is :weighting and Person.all.any(it => @has_weighed(it))
    :reopen => is_researcher and @stage is :comparing
    :choose(courier, has_reason) => is_researcher
      and @stage is :comparing
      and @runners().has(courier)
      and (has_reason or @winners().has(Int(courier)))
    :call_off => is_researcher and @stage is :weighting | :comparing
    :invite_bo => is_researcher and not @is_seated[Int(Person.bo)]
    :remove_bo => is_researcher and not @has_weighed(:bo)
    :accept => person is :bo and @is_bo_invited
    :leave => is_member and not @has_weighed(person)
  }
}

fn Model.make(edit self, person: Person, move: Move) {
  match move {
    :set_minimum(bar) => @minimum = bar.minimum else 0
    :drop(courier, _) => {
      @dropped.push(courier)
      @add_line(courier, is_drop: true)
    }
    :bring_back(courier) => {
      @dropped.retain(it => it != courier)
      @add_line(courier, is_drop: false)
    }
    :open | :reopen => {
      @stage = :weighting
      @round += 1
    }
    :weigh(spread) => {
      @weights[Int(person)] = spread_points(spread)
      @saved_in[Int(person)] = @round
    }
    :take_back => @weights[Int(person)] = [0, 0, 0]
    :show => {
      @stage = :comparing
      @was_revealed = true
    }
    :choose(courier, has_reason) => {
      @stage = :decided
      @has_reason = has_reason
      @chosen = courier
    }
    :call_off => @stage = :called_off
    :invite_bo => @is_bo_invited = true
    :remove_bo => @unseat(:bo, :removed)
    :accept => {
      @is_seated[Int(person)] = true
      @went[Int(person)] = none
      @is_bo_invited = false
    }
    :leave => @unseat(person, :left)
  }
}

fn Model.add_line(edit self, courier: Courier, is_drop: Bool) {
  @lines.push(Line { courier: courier.name, is_drop, round: @round, is_marked: @was_revealed })
}

fn Model.unseat(edit self, person: Person, exit: Exit) {
  if @is_seated[Int(person)] and @round > 0 { @went[Int(person)] = (exit, @round) }
  @is_seated[Int(person)] = false
}

// The rows of someone's download, in lower case and without the empty ones.
fn Model.file(self, reader: Person) -> List<List<Text>> {
  var rows: List<List<Text>> = [["shortlist", "couriers"], ["stage", @stage.name.replace("_", " ")]]

  if @chosen is some(courier) {
    rows.push(["choice", courier.name])
    if @has_reason { rows[2].push("it's local.") }
  }

  support: Text = if @minimum == 0 { "support" } else { "support (minimum {@minimum})" }
  rows.push(["candidate", "price", support, "speed", "standing"])
  var heading: List<Text> = ["weights", "price", "support", "speed"]
  for courier in Courier.all {
    own = courier.scores()
    standing: Text = if own[1] < @minimum {
      "ruled out: support {own[1]}, needs {@minimum}"
    } else if @dropped.has(courier) {
      "dropped: gone"
    } else {
      "in the running"
    }

    rows.push([courier.name, "{own[0]}", "{own[1]}", "{own[2]}", standing])
    heading.push(if @runners().has(courier) { "{courier.name}" } else { "{courier.name} (out)" })
  }

  is_revealed = @stage is :comparing | :decided
  listed = @members()
    .filter(it => @has_weighed(it) and (is_revealed or (@stage is :weighting and it == reader)))
  if listed.is_empty() { return rows }
  rows.push(heading + ["favorite"])
  for person in listed { rows.push(@weights_row(person.name, [person])) }
  if is_revealed { rows.push(@weights_row("combined", listed)) }
  rows
}

fn Model.weights_row(self, name: Str, people: [Person]) -> List<Text> {
  numbers = @points_from(people) + Courier.all.map(it => @total(it, people))
  favorites = @favorites(people).map(it => Text(it.name))
  [Text(name)] + numbers.map(it => "{it}") + [favorites.join(" / ")]
}

// ## The server

data Served { id: Text, clients: List<TestClient>, bo_id: Text }

// Sends the move from a screen that's up to date.
fn Served.send(self, person: Person, move: Move) {
  (client, id) = (@clients[Int(person)], @id)
  shown = @clients[0].send(Server.board.get(id))
  own: List<Points> = (client.send(Server.board.get(id)).my_points) catch _ { [0, 0, 0] }
  progress = Seen.of(shown.progress)
  match move {
    :set_minimum(bar) => _ = client.send(setting_minimum(@clients[0], id, 1, bar.minimum))
    :drop(courier, has_reason) =>
      client.send(dropping(@clients[0], id, Int(courier), if has_reason { "Gone" } else { " " }))
    :bring_back(courier) => client.send(returning(@clients[0], id, Int(courier)))
    :open => client.send(Server.stages.open_weighting(id, Seen.of(shown.sheet)))
    :weigh(spread) => _ = client.send(Server.weighing.save(id, Edit.of(own, spread_points(spread))))
    :take_back => client.send(Server.weighing.take_back(id, Seen.of(own)))
    :show => client.send(Server.stages.reveal_weights(id, progress))
    :reopen => client.send(Server.stages.reopen_weighting(id, progress))
    :choose(courier, has_reason) => {
      candidate_id = shown.sheet.candidates[Int(courier)].id
      reason = if has_reason { "It's local." } else { " " }
      client.send(Server.stages.record_choice(id, basis_now(@clients[0], id), candidate_id, reason))
    }
    :call_off => client.send(Server.stages.call_off(id, progress))
    :invite_bo => client.send(Server.team.invite(id, ["bo@example.com"]))
    :remove_bo => client.send(Server.team.remove(id, @bo_id))
    :accept => client.send(Server.team.accept(id))
    :leave => client.send(Server.team.leave(id))
  }
}

fn Served.expect_board(self, person: Person, model: Model) {
  client = @clients[Int(person)]
  if person is not :rita and not model.is_seated[Int(person)] {
    expect client.send(Server.board.get(@id)) fails e and e.kind is :not_found
    return
  }

  shown = client.send(Server.board.get(@id))
  expect shown.stage == model.stage and shown.progress.round == model.round
  expect shown.my_points == model.weights[Int(person)]
  expect shown.members.size == model.is_seated.count(it => it)
  expect shown.progress.counted.size == Person.all.count(it => model.has_weighed(it))
  expect client.send(Server.shortlists.mine())[0].needs_my_weights
    == (person is not :rita
      and model.stage is :weighting
      and not model.has_weighed_this_round(person))
  expect shown.gone.size == model.went.count(it => it is not none)
  for other in Person.all {
    line = shown.gone.first_where(it => it.name.lower_ascii() == other.name)
    expect line.map(it => (it.exit, it.round)) == model.went[Int(other)]
  }

  expect shown.sheet.scores() == Courier.all.map(it => it.scores())
  expect Courier.all.filter(it => shown.standings[Int(it)] is :running) == model.runners()
  expect model.lines == shown.drop_log.map(entry => Line {
    courier: shown.sheet.candidates
        .first_where(it => it.id == entry.candidate_id)?.name
        .lower_ascii()
      else "",
    is_drop: entry.event is :drop(_),
    round: entry.round,
    is_marked: entry.is_after_reveal,
  })

  is_revealed = model.stage is :comparing | :decided
  expect shown.results?.winners == if is_revealed { some(model.winners()) } else { none }
  expect shown.choice?.candidate.lower_ascii() == model.chosen.map(it => Text(it.name))
  expect shown.choice?.follows_weights == model.chosen.map(it => model.winners().has(Int(it)))
}

fn Served.expect_who_has_weighed(self, model: Model) {
  members = model.members()
  if model.stage is :scoring or members.is_empty() { return }
  fresh = members.filter(it => model.has_weighed_this_round(it))
  carried = members.filter(it => model.has_weighed(it) and not fresh.has(it))
  tab = @clients[0].open_tab("/shortlists/{@id}?tab=team")
  expect marks_shown(tab) == members.map(it => model.mark(it))
  if model.stage is :weighting {
    rest: Text = if carried.is_empty() { "" } else { ", with {carried.size} carried over" }
    expect count_shown(tab).ends_with("Weights are in from {fresh.size} of {members.size}{rest}.")
  }

  if model.accepts(:rita, :show) {
    question = question_before(tab, "Reveal the weights").lower_ascii()
    is_everyone = fresh == members and not model.is_bo_invited
    expect question.contains("everyone has weighed in") == is_everyone
    names = carried.map(it => Text(it.name)).join(" and ")
    expect question.contains("carried over") == not carried.is_empty()
    expect carried.is_empty() or question.contains("carried over for {names},")
  }

  tab.close()
}

fn expect_agreement(steps: [Step]) {
  rita = joined("Rita")
  id = scored_shortlist(rita)
  clients: List<TestClient> = [copy rita, seated(rita, id, "Ann"), seated(rita, id, "Bo")]
  served = Served { id, clients, bo_id: member_id_of(rita, id, "Bo") }
  var model = Model {}
  for step in steps {
    person = step.person()
    if model.accepts(person, step.move) {
      served.send(person, step.move)
      model.make(person, step.move)
    } else {
      expect served.send(person, step.move) fails e and e.kind is :forbidden | :invalid | :not_found
    }

    served.expect_board(person, model)
  }

  for person in Person.all {
    if person is not :rita and not model.is_seated[Int(person)] { continue }
    file = file_of(served.clients[Int(person)], id)
    expect csv.rows(file.lower_ascii(), ',') == model.file(person)
  }

  served.expect_who_has_weighed(model)
  kill()
  start([])
  for person in Person.all { served.expect_board(person, model) }
}

const to_the_choice: List<Move> = [:open, :weigh(:on_price), :show, :choose(:acme, false)]

type HeadStart = Int where 0 <= it <= 4

test "from any stage, the server agrees with a plain model" (head_start: HeadStart, steps: Steps)
    with scenarios, test_tabs {
  set_time_limit(5m)
  play(() => expect_agreement(to_the_choice[..head_start].map(move => Step { move }) + steps))
}

// Few of the runs above get as far as a return, so these steps are all about the running.
type Turn = drop(Courier) | bring_back(Courier) | next_stage
type Turns = List<Turn> where it.size <= 12

test "through drops, returns and rounds, the server agrees with a plain model" (
  has_minimum: Bool,
  turns: Turns,
  chosen: Courier,
) with scenarios, test_tabs {
  set_time_limit(5m)
  var moves: List<Move> = [
    :set_minimum(if has_minimum { :mild } else { :equal }),
    :open,
    :weigh(:on_price),
  ]
  var is_revealed = false
  for turn in turns {
    moves.push(match turn {
      :drop(courier) => :drop(courier, true)
      :bring_back(courier) => :bring_back(courier)
      :next_stage => if is_revealed { :reopen } else { :show }
    })

    if turn is :next_stage { is_revealed = not is_revealed }
  }

  moves += [:show, :choose(chosen, false), :choose(chosen, true), :bring_back(chosen)]
  play(() => expect_agreement(moves.map(move => Step { move })))
}

// Nor do many reach a second round. With two spreads, a member often saves the same points again.
type Visit = same_save | other_save | take_back
type Round = List<(Visit, Bool)> where it.size <= 3  // with whether it's Ann's or Bo's
type Rounds = List<Round> where 1 <= it.size <= 3

test "through saves in several rounds, the server agrees with a plain model" (rounds: Rounds)
    with scenarios, test_tabs {
  set_time_limit(5m)
  var steps: List<Step> = [
    Step { move: :open },
    Step { move: :weigh(:on_price) },
    Step { move: :weigh(:on_price), actor: :other_member },
  ]
  for visits in rounds {
    steps += [Step { move: :show }, Step { move: :reopen }]
    for (visit, is_anns) in visits {
      move: Move = match visit {
        :same_save => :weigh(:on_price)
        :other_save => :weigh(:on_speed)
        :take_back => :take_back
      }

      steps.push(Step { move, actor: if is_anns { :usual } else { :other_member } })
    }
  }

  play(() => expect_agreement(steps))
}
