// A song's fixed shares, for its writers to bear in mind as they rate.
import ../../share/rounding { percent }
import ../../src/progress { Progress }
import ./layout { Typed }

pub view FixedShareList(song: Progress) {
  <div class="card stack fixed-share-list">
    <hgroup>
      <h2>"Fixed shares"</h2>
      <p>"These come off the top, whatever anyone rates."</p>
    </hgroup>
    <div>
      <ul class="list">
        for named in song.fixed_shares {
          <li>
            <div class="wrap">
              <Typed text={named.name}/> <small><Typed text={named.share.reason}/></small>
            </div>
            <strong>{percent(named.share.percentage.units)}</strong>
          </li>
        }
      </ul>
      <p class="total"><span>"Left to divide"</span> <strong>{percent(song.pool)}</strong></p>
    </div>
  </div>
}
