// A song's fixed shares, for its writers to bear in mind as they rate.
import ../../share/rounding { percent }
import ../../src/progress { Progress }
import ./layout { Typed }

pub view Promises(song: Progress) {
  <div class="card stack promises">
    <hgroup>
      <h2>"Fixed shares"</h2>
      <p>"These come off the top, whatever anyone rates."</p>
    </hgroup>
    <div>
      <ul class="list">
        for promise in song.promises {
          <li>
            <div class="wrap">
              <Typed text={promise.name}/> <small><Typed text={promise.share.reason}/></small>
            </div>
            <strong>{percent(promise.share.percentage.units)}</strong>
          </li>
        }
      </ul>
      <p class="total"><span>"Left to divide"</span> <strong>{percent(song.pool)}</strong></p>
    </div>
  </div>
}
