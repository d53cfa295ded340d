// Takes generated steps on the server and in a plain model of NOTES.md, and compares the two after
// each. The proofs say nothing of a call that panics, which this would notice. The model has its
// own arithmetic on purpose.
import calls { Edit, ExportCall }
import server/scenarios { checkpoint, kill, start, wait }
import ./ballot { Points, Rating }
import ./band { Band, Player, accepting, calling, player, renaming }
import ./fixed_share { FixedShare, Outsider, Percentage }
import ./main { play }
import ./manage
import ./ratings { OwnRatings }
import ./versions { Standing }

type Person = Int where 0 <= it < 5

// What someone would give each of the five, if they were all that person's cowriters.
type Opinion = [Points; 5]

// One of the five, or one of two outsiders.
type Payee = Int where 0 <= it < 7

// A fixed share, which two or three of can add up to the whole song. With 0, it's removed.
type Hundredths = Int where 0 <= it <= 6_000

// Which round the caller's screen shows.
type Screen = present | previous

type Step =
  | rate(Person, Opinion, Screen)
  | rate_untouched(Person)
  | hold_up(Person, Opinion)  // Their ratings are sent, and wait on the way until `arrive`.
  | arrive(Person)
  | accept(Person, Screen)
  | call(Person, Screen)
  | rename(Person)
  | add_or_remove(Person)
  | retitle
  | set_fixed_share(Payee, Hundredths)
  | reword(Payee)
  | reorder
  | withdraw
  | reinstate

// Single steps would seldom add up to a sheet, so some moves are many steps.
type Move =
  | one(Step)
  | all_rate([Opinion; 5])
  | all_accept_but(Person)
  | rate_late(Person, Opinion, Step?)  // with no Step, they send their form untouched meanwhile
  | restart

type Moves = List<Move> where it.size <= 16

test "the server agrees with a plain model, and any song can still be finished" (moves: Moves)
    with scenarios {
  set_time_limit(5m)
  play_to_the_end(moves)
}

test "the server agrees with the model when each way to end a review is tried" with scenarios {
  ending = each(
    Step.call(1, :present),
    Step.add_or_remove(4),
    Step.retitle,
    Step.set_fixed_share(5, 1),
    Step.withdraw,
  )
  play_to_the_end([
    :all_rate([[1, 1, 1, 4, 0]; 5]),  // Three writers tie for two spare hundredths.
    :all_accept_but(3),
    :one(ending),
    :one(:rename(1)),
    :one(:accept(3, :previous)),
    :one(:accept(3, :present)),
    :one(:call(3, :present)),
  ])
}

test "the server agrees with the model when ratings are overtaken in each way" with scenarios {
  meanwhile = each(
    Step.rate_untouched(0),
    Step.rate_untouched(1),
    Step.rate(0, [0, 1, 2, 3, 4], :present),
    Step.rate(0, [0; 5], :present),
    Step.add_or_remove(4),
    Step.retitle,
    Step.set_fixed_share(0, 1_000),
  )

  late = Move.rate_late(0, [0, 100, 0, 0, 0], meanwhile)
  play_to_the_end([late, late, :all_rate([[1; 5]; 5]), :one(:call(1, :present)), late])
}

test "the server agrees with the model when fixed shares are changed in each way" with scenarios {
  set_time_limit(5m)
  before = each(Move.one(:rate_untouched(0)), Move.all_rate([[1, 1, 1, 4, 0]; 5]))
  change = each(
    Step.set_fixed_share(5, 0),
    Step.set_fixed_share(5, 1_251),
    Step.set_fixed_share(5, 1_250),
    Step.set_fixed_share(2, 5_417),  // That would make 100%.
    Step.set_fixed_share(2, 5_416),
    Step.set_fixed_share(4, 1),
    Step.reword(5),
    Step.reorder,
    Step.add_or_remove(4),
  )

  play_to_the_end([
    :one(:set_fixed_share(5, 1_250)),
    :one(:set_fixed_share(1, 3_333)),
    before,
    :one(change),
  ])
}

fn play_to_the_end(moves: [Move]) {
  play(() => {
    var game = Game()
    for move in moves { game.make(move) }

    game.step(:reinstate)
    game.make(:all_rate([[1, 2, 3, 4, 5]; 5]))
    for person in 0..5 { game.step(:accept(person, :present)) }
    expect game.model.stage is :final
  })
}

// ## The model

// The model's own record of a fixed share.
type Deal { payee: Int, hundredths: Int, reason: Text }

type Model {
  title: Text = "Tin Roof",
  names: List<Text> = ["Ann", "Bo", "Cy", "Di", "Ed", "Harbor", "Quay"],
  writers: List<Int> = [0, 1, 2, 3],
  deals: List<Deal> = [],
  stage: Stage = :rating,
  openers: List<Text> = ["Admin"],  // of each round so far
  opinions: Map<Int, Opinion> = Map(),
  forms: List<Opinion> = List.filled(5, [50; 5]),  // what each person's starts at
  held_up: Map<Int, Opinion> = Map(),              // only those whose form is still up to date
  accepted: Set<Int> = Set(),
  sheets: Map<Int, List<(Text, Int)>> = Map(),  // by round
  now: Int = 0,  // Time is counted in steps, and the song was listed at 0.
  last_activity: Int = 0,
  done_at: Map<Int, Int> = Map(),  // when each writer rated or accepted, at this stage
}

fn Model.round(self) -> Int { @openers.size }

// Returns whether the step is allowed.
fn Model.step(edit self, step: Step) -> Bool {
  is_live = @stage is :rating | :reviewing
  match step {
    :rate(person, opinion, :present) if @stage is :rating and @writers.has(person) => {
      if @points_given(person, opinion) == 0 { return false }
      @opinions[person] = opinion
      @note_done(person)
      for other in 0..5 {
        @forms[person][other] = if @writers.has(other) { opinion[other] } else { 50 }
      }

      _ = @held_up.swap_remove(person)
      if @opinions.size == @writers.size {
        @sheets[@round()] = @sheet()
        @stage = :reviewing
        @done_at = Map()
      }
    }
    :rate_untouched(person) => return @step(:rate(person, @forms[person], :present))
    :hold_up(person, opinion) => @held_up[person] = opinion
    :arrive(person) => {
      opinion = @held_up.swap_remove(person) else return false
      return @step(:rate(person, opinion, :present))
    }
    :accept(person, :present) if @stage is :reviewing and @writers.has(person) => {
      _ = @accepted.add(person)
      @note_done(person)
      if @accepted.size == @writers.size { @stage = :final }
    }
    :call(person, :present) if @stage is :reviewing and @writers.has(person) =>
      @open(copy @names[person])
    :rename(person) => @names[person] += "!"
    :add_or_remove(person) if is_live and @with_or_without(person).size >= 4 => {
      if @fixed(person) > 0 { return false }
      @writers = @with_or_without(person)
      @open("Admin")
    }
    :retitle if is_live => {
      @title += "!"
      @last_activity = @now
      if @stage is :reviewing { @open("Admin") }
    }
    :set_fixed_share(payee, hundredths) if is_live => {
      deals = @deals_after(step)
      if deals.sum(deal => deal.hundredths) >= 10_000 { return false }
      if hundredths > 0 and payee < 5 and not @writers.has(payee) { return false }
      if hundredths != @fixed(payee) { @open("Admin") }
      @deals = deals
    }
    :reword(payee) if is_live => {
      @deals = @deals_after(step)
      if @fixed(payee) > 0 { @last_activity = @now }
      if @fixed(payee) > 0 and @stage is :reviewing { @open("Admin") }
    }
    :reorder if is_live => {}
    :withdraw if is_live => {
      @stage = :withdrawn
      @last_activity = @now
      @done_at = Map()
    }
    :reinstate if @stage is :withdrawn => @open("Admin")
    else => return false
  }

  true
}

fn Model.open(edit self, opener: Str) {
  @openers.push(opener)
  @stage = :rating
  @opinions = Map()
  @held_up = Map()
  @accepted = Set()
  @last_activity = @now
  @done_at = Map()
}

// Rating or accepting again counts for nothing.
fn Model.note_done(edit self, person: Int) {
  if @done_at.has(person) { return }
  @done_at[person] = @now
  @last_activity = @now
}

fn Model.with_or_without(self, person: Int) -> List<Int> {
  if @writers.has(person) { @writers.filter(it => it != person) } else { @writers + [person] }
}

fn Model.fixed(self, payee: Int) -> Int {
  @deals.first_where(deal => deal.payee == payee)?.hundredths else 0
}

// The fixed shares that an administrator's form would send for this step.
fn Model.deals_after(self, step: Step) -> List<Deal> {
  var deals = copy @deals
  match step {
    :set_fixed_share(payee, hundredths) => {
      if @fixed(payee) == 0 { deals.push(Deal { payee, hundredths, reason: "Deal" }) }
      for edit deal in deals {
        if deal.payee == payee { deal.hundredths = hundredths }
      }
    }
    :reword(payee) => for edit deal in deals {
      if deal.payee == payee { deal.reason += "!" }
    }
    :reorder => deals.reverse()
    else => {}
  }

  deals.filter(deal => deal.hundredths > 0)
}

fn Model.points_given(self, rater: Int, opinion: Opinion) -> Int {
  @writers.filter(writer => writer != rater).sum(writer => Int(opinion[writer]))
}

// Five writers' fractions fit in an Int.
fn Model.sheet(self) -> List<(Text, Int)> {
  var portion = 1
  for rater, opinion in @opinions { portion *= @points_given(rater, opinion) }

  (whole, rest) = (portion * @writers.size, 10_000 - @deals.sum(deal => deal.hundredths))
  var exact = List.filled_by(5, writer => @fixed(writer) * whole)
  for rater, opinion in @opinions {
    for writer in @writers.filter(it => it != rater) {
      exact[writer] += portion / @points_given(rater, opinion) * opinion[writer] * rest
    }
  }

  outsiders =
    @deals.filter(deal => deal.payee >= 5).map(deal => (copy @names[deal.payee], deal.hundredths))
  spare = 10_000 - outsiders.sum(line => line.1) - @writers.sum(writer => exact[writer] / whole)
  in_line = @writers.sorted_by(writer => -(exact[writer] % whole))
  lines = @writers.map(writer => {
    (
      copy @names[writer],
      exact[writer] / whole + (if in_line[..spare].has(writer) { 1 } else { 0 }),
    )
  })

  lines + outsiders
}

// ## The server, beside it

type Game {
  band: Band,
  people: List<Player>,
  id: Text,
  held_up: Map<Int, ExportCall<List<Rating>>> = Map(),
  step_starts: List<Int> = [],  // by the server's clock, in milliseconds
  model: Model = Model {},
}

fn Game.new() -> Game {
  band = Band()
  Game { band, people: band.players() + [player("Ed")], id: band.list_song() }
}

fn Game.make(edit self, move: Move) {
  match move {
    :one(step) => @step(step)
    :all_rate(opinions) => for person in 0..5 { @step(:rate(person, opinions[person], :present)) }
    :all_accept_but(holdout) => for person in 0..5 {
      if person != holdout { @step(:accept(person, :present)) }
    }
    :rate_late(person, opinion, meanwhile) => {
      @step(:hold_up(person, opinion))
      @step(meanwhile else :rate_untouched(person))
      @step(:arrive(person))
    }
    :restart => {
      kill()
      start([])
    }
  }
}

fn Game.step(edit self, step: Step) {
  wait(1ms)
  @step_starts.push(checkpoint().at)
  @model.now += 1
  status = @send(step)
  is_allowed = @model.step(step)
  expect if is_allowed { status == 200 } else { 400 <= status < 500 }
  @compare()
}

// Returns the reply's status.
fn Game.send(edit self, step: Step) -> Int {
  admin = @band.admin
  reply = match step {
    :rate(person, opinion, screen) =>
      @people[person].client.post_call(@rating(person, opinion, screen))
    :rate_untouched(person) => @people[person].client.post_call(@rating(person, none, :present))
    :hold_up(person, opinion) => {
      @held_up[person] = @rating(person, opinion, :present)
      return 200
    }
    :arrive(person) => @people[person].client.post_call(@held_up.get(person) else return 400)
    :accept(person, screen) => @people[person].client.post_call(accepting(@id, @round_on(screen)))
    :call(person, screen) => @people[person].client.post_call(calling(@id, @round_on(screen)))
    :rename(person) => {
      name = @model.names[person]
      @people[person].client.post_call(renaming(name, "{name}!"))
    }
    :add_or_remove(person) =>
      admin.post_call(@band.amending(@id, writers: @ids(@model.with_or_without(person))))
    :retitle => admin.post_call(@band.amending(@id, title: "{@model.title}!"))
    :set_fixed_share(_, _) | :reword(_) | :reorder =>
      admin.post_call(@band.amending(@id, fixed: @fixed_shares(@model.deals_after(step))))
    :withdraw => admin.post_call(Server.manage.withdraw(@band.position(@id)))
    :reinstate => admin.post_call(Server.manage.reinstate(@band.position(@id)))
  }

  reply.status()
}

// The call that their form would make now. With no opinion, it's untouched.
fn Game.rating(
  self,
  person: Person,
  opinion: Opinion?,
  screen: Screen,
) -> ExportCall<List<Rating>> {
  shown = (@people[person].client.send(Server.ratings.mine(@id)) catch _ { none })
    else OwnRatings { ratings: [], revision: 0 }
  given = opinion.map(points => @model.writers.filter(writer => writer != person).map(writer => {
    Rating { writer: @people[writer].id, points: points[writer] }
  }))

  change = Edit.of(shown.ratings, given else shown.ratings)
  Server.ratings.send(@id, @round_on(screen), shown.revision, change)
}

fn Game.round_on(self, screen: Screen) -> Int {
  if screen is :present { @model.round() } else { @model.round() - 1 }
}

fn Game.ids(self, writers: [Int]) -> List<Text> { writers.map(writer => copy @people[writer].id) }

fn Game.fixed_shares(self, deals: [Deal]) -> List<FixedShare> {
  deals.map(deal => FixedShare {
    holder: if deal.payee < 5 {
      :writer(@people[deal.payee].id)
    } else {
      :outsider(Outsider { name: @model.names[deal.payee] })
    },
    percentage: Percentage.units(deal.hundredths),
    reason: deal.reason,
  })
}

fn Game.step_at(self, at: Moment) -> Int { @step_starts.count(began => began <= at.ms()) }

fn Game.compare(self) {
  song = @band.progress(@id)
  expect (song.stage, song.round) == (@model.stage, @model.round())
  expect song.details.title == @model.title
  expect song.writers.map(writer => copy writer.id) == @ids(@model.writers)
  expect song.fixed_shares.map(it => copy it.share) == @fixed_shares(@model.deals)
  expect song.history.map(round => copy round.opened_by) == @model.openers
  expect song.history.all(round => round.has_sheet == @model.sheets.has(round.number))
  expect @step_at(song.last_activity) == @model.last_activity
  for place, writer in @model.writers {
    expect song.writers[place].done_at.map(at => @step_at(at)) == @model.done_at.get(writer)
    if @model.stage is :rating {
      expect song.writers[place].is_done == @model.opinions.has(writer)
    }

    if @model.stage is :reviewing {
      expect song.writers[place].is_done == @model.accepted.has(writer)
    }
  }

  for round, lines in @model.sheets {
    sheet = @band.admin.send(Server.versions.one(@id, round))
    expect sheet.lines.map(line => (copy line.name, line.hundredths)) == lines
    expect (sheet.standing is :final) == (round == song.round and song.stage is :final)
    expect (sheet.standing is :void) == (round < song.round or song.stage is :withdrawn)
  }

  expect @band.admin.get("/songs/{@id}/split-sheet.csv").status()
    == if @model.stage is :final { 200 } else { 404 }
}
