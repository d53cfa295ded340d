// How the method works, with an example that runs the same code as the server.
import ../../share/method
import ../../share/rounding { percent }
import ./charts { Record, writer_hue }
import ./layout { Shell }

view HowItWorksScreen() at "/how-it-works" in Shell {
  <title>"How it works · Fair Measure"</title>
  <h1>"How it works"</h1>
  <Explainer/>
}

pub view Explainer() {
  <div class="stack explainer">
    <div class="columns">
      <Point title="1. Cut the song evenly">
        "There's one equal portion for each writer. With four writers, each portion is 25%."
      </Point>
      <Point title="2. Give yours away">
        "You rate what each of the others contributed, and your portion goes to them in proportion. Your share comes from theirs."
      </Point>
      <Point title="3. Agree, or go again">
        "The sheet is final when everyone accepts the same version. Until then, any writer can call for another round."
      </Point>
    </div>
    <Example/>
    <div class="columns">
      <Point title="What about rounding?">
        "Shares are rounded so that they total exactly 100%. Spare hundredths go to the largest remainders, and in a tie to whoever is listed first. So your ratings can move your rounded share by 0.01% at most."
      </Point>
      <Point title="How private is it?">
        "Nobody else is shown your ratings, not even an administrator. But the shares come from them, so a very low share, a change between versions, or cowriters who compare notes can give them away."
      </Point>
      <Point title="Can it be gamed?">
        "Not by one writer's ratings. Two writers could agree to favor each other, which is why no sheet counts until you've accepted it too."
      </Point>
    </div>
    <div class="columns">
      <Point title="What if one writer did most of it?">
        "The method pulls uneven splits toward even ones, since you give your own portion away. If four writers all rate by 70/10/10/10, the lead gets 58.33%."
      </Point>
      <Point title="What about fixed shares?">
        "For a sample or a producer's deal, an administrator can give a song fixed shares, which come off the top. The rest is cut into equal portions, so after a 20% sample, four writers' portions are 20% each. A writer who holds one gets it on top of what the ratings give them. An outsider gets exactly theirs, and doesn't rate or accept. If a holder or a percentage changes, everyone rates again."
      </Point>
      <Point title="Who decides who's listed?">
        "Administrators are trusted with who is listed. Until a sheet is final, one can replace a writer, even on a song of their own, and the song's history shows who did."
      </Point>
    </div>
  </div>
}

view Point(title: Str, children: view()) {
  <hgroup><h2>{title}</h2> <p>children()</p></hgroup>
}

const names: List<Text> = ["You", "Mara", "Theo", "June"]
const others_ratings: List<List<Int>> = [[40, 0, 35, 25], [45, 35, 0, 20], [35, 40, 25, 0]]

view Example() {
  var yours: List<Int> = [0, 70, 50, 30]
  live shares = method.split([@yours] + others_ratings)

  <div class="card shares example">
    <Record shares={@shares} figure={percent(@shares[0])} caption="your share"/>
    <div class="stack">
      <hgroup>
        <h2>"Try to raise your share"</h2>
        <p>"The others have rated. Move your ratings of them, and watch the split."</p>
      </hgroup>
      for place, name in names key place {
        <div class="example-row" style.--hue="{writer_hue(place)}">
          <span class="swatched">{name}</span>
          if place == 0 {
            <small class="muted">"You don't rate yourself."</small>
          } else {
            // These start at 1, so that the three are never all 0.
            <input
              type="range"
              min="1"
              max="100"
              aria-label="Rate {name}"
              value={edit @yours[place]}
            />
          }
          <strong class="share">{percent(@shares[place])}</strong>
        </div>
      }
    </div>
  </div>
}
