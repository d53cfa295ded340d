// These tests break each rule in rules.stet on purpose. The mutations never do, so nothing else
// would notice if a rule were weakened or removed.
import ./ballot { Points, Rating }
import ./band { production, sample }
import ./fixed_share { FixedShare, FixedShares, Holder, Outsider }
import ./sheet { Share }
import ./song { Amendment, Cause, Details, Stage }

const lineup: List<Text> = ["ann", "bo", "cy", "di"]

// Its times are those of every change in these tests, so it can stand for an edited song too.
fn song_at(stage: Stage, round: Int = 1) -> Song {
  details = Details { title: "Tin Roof", artist: "" }
  Song { details, writers: lineup, round, stage, since: Moment.epoch(), edited_at: Moment.epoch() }
}

// Returns a State with no songs, in which each person's name is their id.
fn just_people() -> State {
  var db = State {}
  for id in lineup + ["ed"] { db.names.put(id, id) }
  db
}

// Returns a State with one song, whose id is "s".
fn state_at(stage: Stage) -> State {
  var db = just_people()
  db.songs.insert("s", song_at(stage))
  db
}

// Returns the name of the rule that stops `user_id` from making this edit, or none if none does.
fn broken_by(before: State, user_id: Str, make_edit: fn(edit State)) -> Text? {
  role = if user_id == "admin" { Role.admin.rank() } else { 0 }
  var after = copy before, tx = saved_state.fake_tx(user_id, Moment.epoch(), role)
  make_edit(edit after)
  saved_state.run_rules(before, after, edit tx)
  tx.broken_rule.map(rule => "{rule.text()}")
}

test "only you can change your name" {
  rule = "only you can change your name"
  expect broken_by(State {}, each("ann", "admin"), db => db.names.put("ann", "Ann")) is none
  expect broken_by(State {}, "bo", db => db.names.put("ann", "Ann")) == rule
  expect broken_by(just_people(), "ann", db => db.names.put("ann", "Gus")) is none
  expect broken_by(just_people(), each("bo", "admin"), db => db.names.put("ann", "Gus")) == rule
}

test "a song whose sheet is final never changes" {
  rule = "a song whose sheet is final never changes"
  expect broken_by(state_at(:final), "admin", db => db.songs.remove("s")) == rule
  expect broken_by(state_at(:final), "admin", db => db.songs.put("s", song_at(:withdrawn))) == rule
}

const amended: Cause = :amended(Amendment { added: [], removed: [] })

// Saves the song, with an entry in the history for its round.
fn open_round(edit db: State, song: Song, cause: Cause, by: Str) {
  db.songs.put("s", song)
  db.openings.put(("s", song.round), Opening {
    cause,
    by,
    at: Moment.epoch(),
    name: db.names.get(by),
  })
}

test "only an administrator lists, changes or withdraws a song" {
  (before, song) = (state_at(:rating), song_at(:rating))
  rule = "only an administrator lists, changes or withdraws a song"
  changed =
    each(Song { ..song, details: Details { title: "Mine", artist: "" } }, song_at(:withdrawn))
  expect broken_by(before, "ann", db => db.songs.put("s", changed)) == rule
  expect broken_by(before, "admin", db => db.songs.put("s", changed)) is none

  recast = Song { ..song, writers: ["ann", "bo", "cy", "ed"], round: 2 }
  expect broken_by(before, "ann", db => open_round(edit db, recast, amended, "ann")) == rule
  expect broken_by(before, "admin", db => open_round(edit db, recast, amended, "admin")) is none

  expect broken_by(just_people(), "ann", db => open_round(edit db, song, :listed, "ann")) == rule
  expect broken_by(just_people(), "admin", db => open_round(edit db, song, :listed, "admin"))
    is none
}

test "no two writers of a song have the same name" {
  rule = "no two writers of a song have the same name"
  var before = state_at(:rating)
  expect broken_by(before, "di", db => db.names.put("di", "ann")) == rule
  expect broken_by(before, "ed", db => db.names.put("ed", "ann")) is none

  before.names.put("ed", "ann")
  recast = Song { ..song_at(:rating, 2), writers: ["ann", "bo", "cy", "ed"] }
  expect broken_by(before, "admin", db => open_round(edit db, recast, amended, "admin")) == rule

  // A song that already has two can go on, and either of them can choose another name.
  before.names.put("di", "ann")
  expect broken_by(before, "admin", db => db.songs.put("s", song_at(:withdrawn))) is none
  expect broken_by(before, "di", db => db.names.put("di", "di")) is none
}

test "an outsider's name is nobody else's on their song" {
  rule = "an outsider's name is nobody else's on their song"
  song = Song { ..song_at(:rating), fixed_shares: [sample(20, name: "Ed")] }
  var before = just_people()
  before.songs.put("s", song)
  expect broken_by(before, "di", db => db.names.put("di", "ED")) == rule
  expect broken_by(before, "ed", db => db.names.put("ed", "ED")) is none

  next = Song { ..song, round: 2 }
  for clashing in [
    Song { ..next, writers: lineup + ["ed"] },
    Song { ..next, fixed_shares: [sample(20, name: "Ann")] },
    Song { ..next, fixed_shares: [sample(20, name: "Ed"), sample(5, name: "ed")] },
  ] {
    expect broken_by(before, "admin", db => open_round(edit db, clashing, amended, "admin")) == rule
  }
}

test "a new or changed name has no hidden character" {
  (rule, name) = ("new or changed text has no hidden character", each("Flo\u{2800}", "\u{3164}"))
  expect broken_by(just_people(), "di", db => db.names.put("di", name)) == rule
  expect broken_by(just_people(), "admin", db => db.names.put("flo", name)) == rule
  song = Song { ..song_at(:rating), fixed_shares: [sample(20, name: name)] }
  expect broken_by(just_people(), "admin", db => open_round(edit db, song, :listed, "admin"))
    == rule

  // One that's already saved doesn't hold up its song.
  var before = just_people()
  before.songs.put("s", song)
  raised = Song { ..song, round: 2, fixed_shares: [sample(25, name: name)] }
  expect broken_by(before, "admin", db => open_round(edit db, raised, amended, "admin")) is none
}

test "nor has other text, but a song goes on with what it already had" {
  (rule, text) = ("new or changed text has no hidden character", "a\u{202e}b")
  credit = each(Credit { society: text }, Credit { publisher: text })
  expect broken_by(just_people(), "di", db => db.profiles.put("di", Profile { credit })) == rule

  plain = Song { ..song_at(:rating), fixed_shares: [sample(20)] }
  holder = Holder.outsider(Outsider { name: "Harbor Music", credit })
  for song in [
    Song { ..plain, details: Details { title: text, artist: "" } },
    Song { ..plain, details: Details { title: "Tin Roof", artist: text } },
    Song { ..plain, fixed_shares: [FixedShare { ..sample(20), reason: text }] },
    Song { ..plain, fixed_shares: [FixedShare { ..sample(20), holder }] },
  ] {
    var before = just_people()
    before.songs.put("s", plain)
    expect broken_by(before, "admin", db => db.songs.put("s", song)) == rule
    before.songs.put("s", song)
    recast = Song { ..song, round: 2, writers: lineup + ["ed"] }
    expect broken_by(before, "admin", db => open_round(edit db, recast, amended, "admin")) is none
  }
}

fn put_ballot(edit db: State, rater: Str, rated: [Text], round: Int = 1) {
  ballot = Ballot { ratings: rated.map(writer => Rating { writer, points: 1 }) }
  db.ballots.put(("s", round, rater), Private(rater, ballot))
  db.rating_times.put(("s", round, rater), Moment.epoch())
}

fn cowriters_of(rater: Str) -> List<Text> { lineup.filter(writer => writer != rater) }

test "only you can give your ratings, while their round is open" {
  rule = "only you can give your ratings, while their round is open"
  (open, others) = (state_at(:rating), cowriters_of("ann"))
  expect broken_by(open, "ann", db => put_ballot(edit db, "ann", others)) is none
  expect broken_by(open, each("bo", "admin"), db => put_ballot(edit db, "ann", others)) == rule
  expect broken_by(open, "mal", db => put_ballot(edit db, "mal", lineup)) == rule
  expect broken_by(open, "ann", db => put_ballot(edit db, "ann", others, round: 2)) == rule
  expect broken_by(state_at(:reviewing), "ann", db => put_ballot(edit db, "ann", others)) == rule
}

test "you rate every cowriter, and not yourself" {
  rated = each(copy lineup, lineup[2..].list())
  expect broken_by(state_at(:rating), "ann", db => put_ballot(edit db, "ann", rated))
    == "you rate every cowriter, and not yourself"
}

// `points` are for the other writers, in order.
fn put_points(edit db: State, rater: Str, points: [Points]) {
  others = cowriters_of(rater)
  ratings = List.filled_by(3, i => Rating { writer: others[i], points: points[i] })
  db.ballots.put(("s", 1, rater), Private(rater, Ballot { ratings }))
  db.rating_times.put(("s", 1, rater), Moment.epoch())
}

test "ratings that are all 0 don't count as rating your cowriters" {
  expect broken_by(state_at(:rating), "ann", db => put_points(edit db, "ann", [0, 0, 1])) is none
  expect broken_by(state_at(:rating), "ann", db => put_points(edit db, "ann", [0, 0, 0]))
    == "you rate every cowriter, and not yourself"
}

fn put_sheet(edit db: State, split: [Size], writers: [Text] = lineup) {
  shares =
    List.filled_by(4, i => Share { writer: writers[i], name: writers[i], hundredths: split[i] })
  db.sheets.put(("s", 1), Sheet {
    details: song_at(:rating).details,
    shares,
    drawn_at: Moment.epoch(),
  })
}

fn draw_sheet(edit db: State, split: [Size], writers: [Text] = lineup) {
  put_sheet(edit db, split, writers: writers)
  db.songs.put("s", song_at(:reviewing))
}

test "a sheet has the shares that everyone's ratings give, and never changes" {
  (rule, even) = ("a sheet has the shares that everyone's ratings give", List.filled(4, Size(2500)))
  var before = state_at(:rating)
  for rater in lineup {
    expect broken_by(before, "ann", db => draw_sheet(edit db, even)) == rule
    put_ballot(edit before, rater, cowriters_of(rater))
  }

  expect broken_by(before, "ann", db => draw_sheet(edit db, even)) is none
  expect broken_by(before, "ann", db => draw_sheet(edit db, [2501, 2499, 2500, 2500])) == rule
  expect broken_by(before, "ann", db => put_sheet(edit db, even))
    == "a sheet ends its round's rating"

  put_sheet(edit before, even)
  expect broken_by(before, "admin", db => db.sheets.remove(("s", 1))) == "a sheet never changes"
}

test "a sheet can't give the right shares to the wrong writers" {
  rule = "a sheet has the shares that everyone's ratings give"
  var before = state_at(:rating)
  put_points(edit before, "ann", [50, 30, 20])  // 12.5, 7.5 and 5
  put_points(edit before, "bo", [3, 1, 1])      // 15, 5 and 5
  put_points(edit before, "cy", [100, 100, 0])  // 12.5, 12.5 and 0
  put_points(edit before, "di", [70, 20, 10])   // 17.5, 5 and 2.5

  split: List<Size> = [4500, 3000, 1500, 1000]
  expect broken_by(before, "di", db => draw_sheet(edit db, split)) is none
  expect broken_by(before, "di", db => draw_sheet(edit db, split.reversed())) == rule
  expect broken_by(before, "di", db => draw_sheet(edit db, split, writers: lineup.reversed()))
    == rule
}

test "a sheet has its song's fixed shares, and the ratings divide only the rest" {
  rule = "a sheet has the shares that everyone's ratings give"
  song = Song { ..song_at(:rating), fixed_shares: [sample(20), production("bo", 40)] }
  var before = just_people()
  before.songs.put("s", song)
  for rater in lineup { put_ballot(edit before, rater, cowriters_of(rater)) }

  sheets: List<(List<Size>, FixedShares, Text?)> = [
    ([1000, 5000, 1000, 1000], song.fixed_shares, none),
    ([2000, 2000, 2000, 2000], song.fixed_shares, rule),
    ([1000, 5000, 1000, 1000], [sample(20, name: "Mal"), production("bo", 40)], rule),
    ([2500, 2500, 2500, 2500], [], rule),
  ]
  for (split, fixed_shares, broken) in sheets {
    shares =
      List.filled_by(4, i => Share { writer: lineup[i], name: lineup[i], hundredths: split[i] })
    sheet = Sheet { details: song.details, shares, drawn_at: Moment.epoch(), fixed_shares }
    expect broken == broken_by(before, "di", db => {
      db.sheets.put(("s", 1), sheet)
      db.songs.put("s", Song { ..song, stage: :reviewing })
    })
  }
}

fn put_acceptance(edit db: State, writer: Str, round: Int) {
  db.acceptances.put(("s", round, writer), Moment.epoch())
}

test "only you can accept for you, and only the version that's under review" {
  rule = "only you can accept for you, and only the version that's under review"
  var before = state_at(:reviewing)
  expect broken_by(before, "ann", db => put_acceptance(edit db, "ann", 1)) is none
  expect broken_by(before, each("bo", "admin"), db => put_acceptance(edit db, "ann", 1)) == rule
  expect broken_by(before, "mal", db => put_acceptance(edit db, "mal", 1)) == rule
  expect broken_by(before, "ann", db => put_acceptance(edit db, "ann", 2)) == rule
  expect broken_by(state_at(:rating), "ann", db => put_acceptance(edit db, "ann", 1)) == rule

  put_acceptance(edit before, "ann", 1)
  expect broken_by(before, "ann", db => db.acceptances.remove(("s", 1, "ann"))) == rule
}

test "a sheet is final only when every writer has accepted that version" {
  var before = State {}
  before.songs.put("s", song_at(:reviewing, 2))
  for writer in lineup {
    put_acceptance(edit before, writer, if writer == "di" { 1 } else { 2 })
  }

  expect broken_by(before, each("ann", "admin"), db => db.songs.put("s", song_at(:final, 2)))
    == "a sheet is final only when every writer has accepted that version"

  put_acceptance(edit before, "di", 2)
  expect broken_by(before, "di", db => db.songs.put("s", song_at(:final, 2))) is none
}

test "a song moves on once nobody is awaited" {
  rule = "a song moves on once nobody is awaited"
  var rating = state_at(:rating), reviewing = state_at(:reviewing)
  for writer in cowriters_of("di") {
    put_ballot(edit rating, writer, cowriters_of(writer))
    put_acceptance(edit reviewing, writer, 1)
  }

  expect broken_by(rating, "di", db => put_ballot(edit db, "di", cowriters_of("di"))) == rule
  expect broken_by(reviewing, "di", db => put_acceptance(edit db, "di", 1)) == rule
}

test "a round goes forward, with the same writers and the same sheet" {
  rule = "a round goes forward, with the same writers and the same sheet"
  reviewing = state_at(:reviewing)
  expect broken_by(
    reviewing,
    "ann",
    db => open_round(edit db, song_at(:rating, 2), :called(""), "ann"),
  ) is none
  expect broken_by(reviewing, "admin", db => db.songs.remove("s")) == rule

  retitled = Song { ..song_at(:reviewing), details: Details { title: "Other", artist: "" } }
  for song in [song_at(:rating), song_at(:rating, 0), song_at(:reviewing, 2), retitled] {
    expect broken_by(reviewing, "admin", db => db.songs.put("s", song)) == rule
  }

  for song in [
    song_at(:reviewing),
    Song { ..song_at(:rating), writers: ["ann", "bo", "cy", "ed"] },
  ] {
    expect broken_by(state_at(:rating), "admin", db => db.songs.put("s", song)) == rule
  }
}

test "a round is opened in your own name, and stays in the history" {
  rule = "a round is opened in your own name, and stays in the history"
  opening = Opening { cause: :called(""), by: "ann", at: Moment.epoch(), name: "ann" }
  next = song_at(:rating, 2)
  var before = state_at(:reviewing)
  expect broken_by(before, "bo", db => db.openings.put(("s", 2), opening)) == rule
  expect broken_by(before, "bo", db => open_round(edit db, next, :called(""), "ann")) == rule

  // Neither a round nor its entry comes without the other.
  expect broken_by(before, "ann", db => db.songs.put("s", next)) == rule
  expect broken_by(just_people(), "admin", db => db.songs.put("s", song_at(:rating))) == rule
  expect broken_by(before, "ann", db => db.openings.put(("s", each(1, 2)), opening)) == rule

  misdated = broken_by(before, "ann", db => {
    db.songs.put("s", next)
    db.openings.put(("s", 2), Opening { ..opening, at: Moment.epoch() + 1h })
  })

  expect misdated == rule

  misnamed = broken_by(before, "ann", db => {
    db.songs.put("s", next)
    db.openings.put(("s", 2), Opening { ..opening, name: "Bo" })
  })

  expect misnamed == rule

  before.openings.put(("s", 2), opening)
  expect broken_by(before, "ann", db => db.openings.remove(("s", 2))) == rule
  expect broken_by(before, "bo", db => db.songs.put("s", next)) == rule
}

test "only a change of writers or fixed shares restarts a round that's being rated" {
  (by, cause) = (each("ann", "admin"), each(Cause.called(""), amended))
  next = Song {
    ..song_at(:rating, 2),
    details: Details { title: each("Tin Roof", "Other"), artist: "" },
  }

  expect broken_by(state_at(:rating), by, db => open_round(edit db, next, cause, by))
    == "only a change of writers or fixed shares restarts a round that's being rated"
}

test "holders and percentages only change with the round, and only by an administrator" {
  in_order = "a round goes forward, with the same writers and the same sheet"
  song = Song { ..song_at(:rating), fixed_shares: [sample(20), production("bo", 10)] }
  var before = just_people()
  before.songs.put("s", song)

  changes: List<FixedShares> = [
    [sample(20)],
    [sample(25), production("bo", 10)],
    [sample(20), production("cy", 10)],
    [sample(20, name: "Mal"), production("bo", 10)],
    [sample(20), production("bo", 10), production("ann", 1)],
  ]
  for fixed_shares in changes {
    expect broken_by(before, "admin", db => db.songs.put("s", Song { ..song, fixed_shares }))
      == in_order
    next = Song { ..song, fixed_shares, round: 2 }
    expect broken_by(before, "admin", db => open_round(edit db, next, amended, "admin")) is none
    expect broken_by(before, "ann", db => open_round(edit db, next, amended, "ann"))
      == "only an administrator lists, changes or withdraws a song"
  }

  // A new reason neither cuts a round short nor gets in under its sheet.
  reworded = Song {
    ..song,
    fixed_shares: [FixedShare { ..sample(20), reason: "Loop" }, production("bo", 10)],
  }

  expect broken_by(before, "admin", db => db.songs.put("s", reworded)) is none
  expect broken_by(
    before,
    "admin",
    db => open_round(edit db, Song { ..reworded, round: 2 }, amended, "admin"),
  ) == "only a change of writers or fixed shares restarts a round that's being rated"
  put_sheet(edit before, List.filled(4, Size(2500)))
  expect broken_by(before, "admin", db => db.songs.put("s", Song { ..reworded, stage: :reviewing }))
    == in_order
}

test "a round begins for the reason that the history gives" {
  rule = "a round begins for the reason that the history gives"
  next = song_at(:rating, 2)
  retitled = Song { ..next, details: Details { title: "Other", artist: "" } }
  beginnings: List<(State, Text, Song, Cause)> = [
    (just_people(), "admin", song_at(:rating), :listed),
    (state_at(:reviewing), "ann", next, :called("")),
    (state_at(:reviewing), "admin", retitled, amended),
    (state_at(:withdrawn), "admin", next, :reinstated),
  ]

  given = each(Cause.listed, Cause.called(""), amended, Cause.reinstated)
  for (before, by, song, cause) in beginnings {
    broken = broken_by(before, by, db => open_round(edit db, song, given, by))
    expect if given == cause { broken is none } else { broken == rule }
  }

  // An administrator who isn't one of its writers can't call for a round, under any name.
  expect broken_by(state_at(:reviewing), "admin", db => open_round(edit db, next, given, "admin"))
    == rule
}

test "only you can change your details for payment" {
  profile = Profile { credit: Credit { publisher: "Mal Music" } }
  expect broken_by(State {}, each("mal", "admin"), db => db.profiles.put("ann", profile))
    == "only you can change your details for payment"
}

const another_time = Moment.epoch() + 1h

test "a song has the times when it reached its stage and was last edited" {
  rule = "a song has the times when it reached its stage and was last edited"
  song = Song { ..song_at(:rating), since: another_time, edited_at: none }
  var before = just_people()
  before.songs.put("s", song)

  (now, details) = (Moment.epoch(), Details { title: "Other", artist: "" })
  changes: List<(Song, Text?)> = [
    (Song { ..song, details, edited_at: now }, none),
    (Song { ..song, details }, rule),
    (Song { ..song, details, edited_at: another_time }, rule),
    (Song { ..song, details, edited_at: now, since: now }, rule),
    (Song { ..song, edited_at: now }, rule),
    (Song { ..song, stage: :withdrawn, since: now }, none),
    (Song { ..song, stage: :withdrawn }, rule),
  ]
  for (changed, broken) in changes {
    expect broken_by(before, "admin", db => db.songs.put("s", changed)) == broken
  }

  misdated = each(copy song, Song { ..song, since: now, edited_at: another_time })
  expect broken_by(just_people(), "admin", db => open_round(edit db, misdated, :listed, "admin"))
    == rule
}

test "ratings have the time when they were first sent in their round" {
  rule = "ratings have the time when they were first sent in their round"
  var before = state_at(:rating)
  expect broken_by(before, "ann", db => db.rating_times.put(("s", 1, "ann"), Moment.epoch()))
    == rule

  first_time: Moment? = each(none, some(another_time))
  expect rule == broken_by(before, "ann", db => put_dated_points(edit db, [1, 2, 3], first_time))

  put_dated_points(edit before, [1, 2, 3], first_time)
  expect broken_by(before, "ann", db => put_dated_points(edit db, [3, 2, 1], first_time)) is none
  expect broken_by(before, "ann", db => put_points(edit db, "ann", [3, 2, 1])) == rule
}

fn put_dated_points(edit db: State, points: [Points], time: Moment?) {
  put_points(edit db, "ann", points)
  db.rating_times.remove(("s", 1, "ann"))
  if time is some(at) { db.rating_times.put(("s", 1, "ann"), at) }
}

test "an acceptance has the time when it was given" {
  expect broken_by(
    state_at(:reviewing),
    "ann",
    db => db.acceptances.put(("s", 1, "ann"), another_time),
  ) == "an acceptance has the time when it was given"
}

test "a new build only starts if each song has the sheet and the acceptances that its stage needs" {
  even = List.filled(4, Size(2500))
  expect rules.stages_are_supported(state_at(each(:rating, :withdrawn)))

  var db = state_at(:reviewing)
  expect not rules.stages_are_supported(db)
  put_sheet(edit db, even, writers: ["ann", "bo", "cy", "ed"])
  expect not rules.stages_are_supported(db)
  put_sheet(edit db, even)
  expect rules.stages_are_supported(db)

  db.songs.put("s", song_at(:final))
  for writer in lineup {
    expect not rules.stages_are_supported(db)
    put_acceptance(edit db, writer, 1)
  }

  expect rules.stages_are_supported(db)
  if each(true, false) {
    _ = db.songs.update("s", song => { song.details.title = "Other" })
  } else {
    db.songs.put("s", Song { ..song_at(:final), fixed_shares: [sample(20)] })
  }

  expect not rules.stages_are_supported(db)
}
