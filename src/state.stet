// What the server saves. Rows are held in memory, and each change is
// synced to a log on disk before the reply is sent.
import server/members
import server/private_rows { Private }
import server/saved_state
import server/store
import ./ballot { Ballot }
import ./credits { Credit }
import ./roles { Role }
import ./rules
import ./sheet { Sheet }
import ./song { Opening, Song, Stage }

// A form shows the message that follows each `where`.
pub type UserName = Text
  where not it.is_blank() and it.char_count() <= 100, "Enter a name of up to 100 characters."

pub data Profile { credit: Credit }

pub data SongIndexes { writer: store.Index<Text> }

pub SongIndexes is store.Indexes<Text, Song> {
  fn add_keys(edit self, _id: Text, song: Song) {
    claim every id: Text {
      @writer.has(id) == ((old @writer).has(id) or song.writers.has(id))
    }

    for writer_id in song.writers { @writer.add(writer_id) }
  }
}

// A song's id, a round and a writer's id.
pub type Turn = (Text, Int, Text)

pub type State {
  // By user id. Show these to others, and not email addresses.
  pub names: store.Table<Text, UserName> = store.Table(),
  pub profiles: store.Table<Text, Profile> = store.Table(),  // by user id
  pub songs: store.Table<Text, Song, store.InMemory, SongIndexes> = store.Table(),  // by id
  pub openings: store.Table<(Text, Int), Opening> = store.Table(),  // by song and round
  pub ballots: store.Table<Turn, Private<Ballot>> = store.Table(),
  // When each ballot was first sent. A time that moved would tell others that it had been changed.
  pub rating_times: store.Table<Turn, Moment> = store.Table(),
  pub sheets: store.Table<(Text, Int), Sheet> = store.Table(),  // by song and round
  pub acceptances: store.Table<Turn, Moment> = store.Table(),
}

pub State is store.Tables

pub spec fn State.has_song_at(self, id: Str, stage: Stage, round: Int) -> Bool {
  @songs.row(id) is some(song) and song.stage == stage and song.round == round
}

// What `State.invariants` proves of all the rows, at a start and after every change.
pub spec fn State.is_valid(self) -> Bool {
  every id: Text {
    if @songs.row(id) is some(song) { @supports(id, song) }
  }
}

// A song that's under review has a sheet of its title, its fixed shares and its writers. So does
// one that's final, and each of them has accepted that sheet.
pub spec fn State.supports(self, id: Str, song: Song) -> Bool {
  if song.stage is :rating | :withdrawn { return true }
  sheet = @sheets.row((id, song.round)) else return false
  is_accepted = every writer in song.writers {
    @acceptances.row((id, song.round, writer)) is not none
  }

  sheet.details == song.details
    and sheet.fixed_shares == song.fixed_shares
    and sheet.lists(song.writers)
    and (song.stage is :reviewing or is_accepted)
}

pub proof fn new_state_is_valid() { claim State {}.is_valid() }

pub const database = saved_state.Database<State>.new()

// Users sign in with an email address that they've shown is theirs. Their session is in a cookie.
pub const store_options: saved_state.Options = saved_state.Options {
  members: members.Options {
    token_transport: :cookie,
    names: :confirmed_emails,
    // So that an admin who leaves can be removed by another.
    top_role: Role.admin.rank(),
  },
}

pub State is saved_state.Stored {
  keeps_members = true
  keeps_jobs = true
  staff_role = Role.admin.rank()  // The lowest rank for an export that takes `Staff`.

  // This runs after every change, whichever mutation or job made it. If a rule is broken, nothing
  // is saved. Each `proved require` also shows that no mutation can break its rule.
  fn rules(before: State, after: State, edit tx: saved_state.Tx) {
    // A new table won't compile until it's listed here, as a reminder to give it rules.
    State {
      names: _,
      profiles: _,
      songs: _,
      openings: _,
      ballots: _,
      rating_times: _,
      sheets: _,
      acceptances: _,
    } = after

    own_name =
      tx.keeps_rule("only you can change your name", rules.only_own_name(before, after, tx))
    proved require own_name

    told_apart = tx.keeps_rule(
      "no two writers of a song have the same name",
      rules.cowriters_have_own_names(before, after),
    )
    proved require told_apart

    outsiders_told_apart = tx.keeps_rule(
      "an outsider's name is nobody else's on their song",
      rules.outsiders_have_own_names(before, after),
    )
    proved require outsiders_told_apart

    nothing_hidden = tx.keeps_rule(
      "new or changed text has no hidden character",
      rules.new_text_hides_nothing(before, after),
    )
    proved require nothing_hidden

    complete = tx.keeps_rule(
      "you rate every cowriter, and not yourself",
      rules.ballots_are_complete(before, after),
    )
    proved require complete

    tallied = tx.keeps_rule(
      "a sheet has the shares that everyone's ratings give",
      rules.sheets_follow_ballots(before, after),
    )
    proved require tallied

    own_profile = tx.keeps_rule(
      "only you can change your details for payment",
      rules.only_own_profile(before, after, tx),
    )
    proved require own_profile

    own_ballot = tx.keeps_rule(
      "only you can give your ratings, while their round is open",
      rules.only_own_ballot(before, after, tx),
    )
    proved require own_ballot

    sheet_is_fixed = tx.keeps_rule("a sheet never changes", rules.sheets_are_fixed(before, after))
    proved require sheet_is_fixed

    closed =
      tx.keeps_rule("a sheet ends its round's rating", rules.sheets_end_the_rating(before, after))
    proved require closed

    own_acceptance = tx.keeps_rule(
      "only you can accept for you, and only the version that's under review",
      rules.only_own_acceptance(before, after, tx),
    )
    proved require own_acceptance

    unanimous = tx.keeps_rule(
      "a sheet is final only when every writer has accepted that version",
      rules.final_is_unanimous(before, after),
    )
    proved require unanimous

    final_is_fixed = tx.keeps_rule(
      "a song whose sheet is final never changes",
      rules.final_songs_are_fixed(before, after),
    )
    proved require final_is_fixed

    in_order = tx.keeps_rule(
      "a round goes forward, with the same writers and the same sheet",
      rules.rounds_go_forward(before, after),
    )
    proved require in_order

    moves_on = tx.keeps_rule(
      "a song moves on once nobody is awaited",
      rules.songs_never_stall(before, after),
    )
    proved require moves_on

    kept = tx.keeps_rule(
      "only a change of writers or fixed shares restarts a round that's being rated",
      rules.ratings_are_kept(before, after),
    )
    proved require kept

    recorded = tx.keeps_rule(
      "a round is opened in your own name, and stays in the history",
      rules.history_is_true(before, after, tx),
    )
    proved require recorded

    explained = tx.keeps_rule(
      "a round begins for the reason that the history gives",
      rules.causes_are_true(before, after, tx),
    )
    proved require explained

    admins_manage = tx.keeps_rule(
      "only an administrator lists, changes or withdraws a song",
      rules.only_admins_manage(before, after, tx),
    )
    proved require admins_manage

    songs_dated = tx.keeps_rule(
      "a song has the times when it reached its stage and was last edited",
      rules.songs_are_dated(before, after, tx),
    )
    proved require songs_dated

    ratings_dated = tx.keeps_rule(
      "ratings have the time when they were first sent in their round",
      rules.first_ratings_are_dated(before, after, tx),
    )
    proved require ratings_dated

    acceptances_dated = tx.keeps_rule(
      "an acceptance has the time when it was given",
      rules.acceptances_are_dated(before, after, tx),
    )
    proved require acceptances_dated
  }

  // When a new build first starts, this runs with an empty `before`, and tests the rows that
  // earlier builds saved. The proof covers each change from there.
  fn invariants(before: State, after: State, edit checks: saved_state.Checks) {
    // Without this, the guard below could be deleted and leave every proof standing.
    claim if before.songs.size() == 0 and not after.is_valid() {
      saved_state.Checks.guard_rule(holds: false) called
    }

    is_sound = before.songs.size() > 0 or rules.stages_are_supported(after)
    checks.guard_rule("each song has the sheet and the acceptances that its stage needs", is_sound)

    // `have_passed` implies `is_sound`, but the prover doesn't see that.
    proved require if before.is_valid() and is_sound and checks.have_passed() { after.is_valid() }
  }
}
