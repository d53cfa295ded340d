// Where a writer rates the others, and sees what that does with their portion.
import editing { Draft }
import icons { Icon }
import widgets/toasts
import ../../share/rounding { percent }
import ../../src/progress { Progress }
import ../../src/ratings { OwnRatings }
import ./charts { writer_hue }
import ./layout { Typed }

pub view RatingForm(song: Progress, saved: OwnRatings) {
  var draft = Draft.of(saved.ratings)

  // The numbers follow what's saved from elsewhere, but this doesn't. It only moves with this
  // form's own saves, or once the writer has been told to check.
  var revision = saved.revision

  live all_points = @draft.sum(rating => rating.points.value() else 0)
  live is_sent = song.writers.any(writer => writer.is_me and writer.is_done)

  <form
    class="card"
    data-never-store=""
    edits={edit @draft}
    key={song.round}
    on.submit={
      seen = @revision

      // The draft may stop this press and tell them itself, and then no `catch` runs.
      if @draft.value() is not none { @revision = saved.revision }
      await Server.ratings.send(song.id, song.round, seen, form) catch error {
        @revision = seen

        // `saved` may not have caught up yet with what caused a refusal.
        if error.kind is :invalid and await Server.ratings.mine(song.id) is some(latest) {
          @revision = latest.revision
        }

        fail error
      }

      @revision = seen + 1
      toasts.show("Your ratings are in.", kind: :success)
    }
  >
    <hgroup>
      <h2>"How much did each of the others contribute?"</h2>
      <p>
        if song.fixed_shares.is_empty() {
          "You divide one of this song's {song.writers.size} equal portions. "
        } else {
          "You divide one of {song.writers.size} equal portions of the {percent(song.pool)} that's left. "
        }
        "Only the proportions matter, so rating everyone low gains you nothing."
      </p>
    </hgroup>
    for i, rating in @draft {
      place = song.writers.find_where(writer => rating.writer.value() == writer.id) else continue
      name = song.writers[place].name
      <div class="rating" style.--hue="{writer_hue(place)}">
        <span class="swatched"><Typed text={name}/></span>
        <input
          type="range"
          min="0"
          max="100"
          aria-label="Rate {name}"
          value={edit @draft[i].points}
        />
        <input
          type="number"
          min="0"
          max="100"
          aria-label="Points for {name}"
          value={edit @draft[i].points}
          required
        />
        <small class="gives">
          {part_of_song(rating.points.value() else 0, @all_points, song.writers.size, song.pool)}
        </small>
      </div>
    }
    <footer class="with-note">
      <p class="muted">
        <Icon name={icons.lock}/>
        "Only you can see these. You can change them until everyone has rated."
      </p>
      <button class.primary={not @is_sent}>
        if @is_sent { "Update my ratings" } else { "Send my ratings" }
      </button>
    </footer>
  </form>
}

// How much of the whole song one rating gives away, to the nearest hundredth of a percent.
fn part_of_song(points: Int, all_points: Int, portions: Int, pool: Int) -> Text {
  whole = all_points * portions
  hundredths = if whole == 0 { 0 } else { (pool * points + whole / 2) / whole }
  "You give {percent(hundredths)} of the song"
}
