// A song's rounds, newest first: why each began, and the sheet that came of it.
import locale
import ../../share/typed_text { isolated }
import ../../src/progress { Round }
import ../../src/song { Amendment, ShareChange }

pub view History(song_id: Str, rounds: List<Round>) {
  <div>
    <h2>"History"</h2>
    <ol class="history">
      for round in rounds.reversed() {
        <li>
          <h3>"Round {round.number} " <small>{locale.moment_date(round.opened_at)}</small></h3>
          <Cause round={round}/>
          if round.has_sheet {
            <a href="/songs/{song_id}/sheets/{round.number}">"See version {round.number}"</a>
          }
        </li>
      }
    </ol>
  </div>
}

pub view Cause(round: Round) {
  opener = isolated(round.opened_by)

  match round.cause {
    :listed => <p>"{opener} listed the song."</p>
    :reinstated => <p>"{opener} reinstated the song."</p>
    :amended(amendment) => {
      if describe(amendment) is some(deed) { <p>"{opener} {deed}."</p> }
      for i, change in amendment.share_changes key i {
        <p>"{opener} {describe_share(change)}."</p>
      }
    }
    :called(note) => {
      <p>"{opener} called for another round."</p>
      if not note.is_empty() { <blockquote class="note">{note}</blockquote> }
    }
  }
}

// Returns none if only fixed shares changed.
fn describe(amendment: Amendment) -> Text? {
  (added, removed) = (names_in_words(amendment.added), names_in_words(amendment.removed))
  match (added.is_empty(), removed.is_empty()) {
    (true, true) if amendment.is_retitled == false => none
    (true, true) => "changed the title or the artist"
    (false, true) => "added {added}"
    (true, false) => "removed {removed}"
    (false, false) => "added {added}, and removed {removed}"
  }
}

fn names_in_words(names: [Text]) -> Text { locale.list(names.map(name => isolated(name))) }

fn describe_share(change: ShareChange) -> Text {
  holder = isolated(change.holder)
  match (change.was, change.now) {
    (none, some(now)) => "gave {holder} a fixed share of {now}%"
    (some(was), none) => "removed {holder}'s fixed share of {was}%"
    (some(was), some(now)) if was != now => "changed {holder}'s fixed share from {was}% to {now}%"
    else => "changed the reason or the payment details of {holder}'s fixed share"
  }
}
