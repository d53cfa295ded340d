// Where an administrator lists a song, or changes one.
import calls
import editing { Draft }
import router
import text_search
import widgets/combobox { MultiSelect, Option }
import ../../share/typed_text { isolated }
import ../../src/listings { Listing }
import ../../src/manage
import ../../src/people { Person }
import ./fixed_share_fields { FixedShareFields }
import ./layout { Field, Shell, Typed }

view NewSongScreen() at "/songs/new" in Shell {
  live everyone = await Server.people.list()
  var draft = Draft<Listing>.blank()

  <title>"List a song · Fair Measure"</title>
  <hgroup>
    <h1>"List a song"</h1>
    <p>"Each writer will be asked to rate the others."</p>
  </hgroup>
  <form
    class="card short-form"
    edits={edit @draft}
    key={1}
    on.submit={
      id = await Server.manage.add(form)
      router.push("/songs/{id}")
    }
  >
    <SongFields listing={edit @draft} everyone={@everyone}/>
    <footer>
      <button type="button" on.click={router.push("/")}>"Cancel"</button>
      <button class="primary">"Start the first round"</button>
    </footer>
  </form>
}

view EditSongScreen(id: Text) at "/songs/{id}/edit" in Shell {
  live everyone = await Server.people.list()
  live saved = await Server.manage.edit_form(id)
  live decision = calls.deciding_on(@saved.position)
  var draft = Draft.of(@saved.listing)

  <title>"Edit a song · Fair Measure"</title>
  <h1>"Edit “" <Typed text={@saved.listing.details.title}/> "”"</h1>
  <form
    class="card short-form"
    edits={edit @draft}
    key={id}
    on.submit={
      await Server.manage.amend(@decision.seen, form)
      router.push("/songs/{id}")
    }
  >
    <SongFields listing={edit @draft} everyone={@everyone}/>
    <p class="alert warning">
      match @saved.position.stage {
        :rating => "If you change the writers, or who holds what fixed percentage, a new round begins and everyone rates again."
        :reviewing => "A sheet is under review. Any change sets it aside, and everyone rates again."
        :final => "This song's sheet is final, so it can't be changed."
        :withdrawn => "Reinstate this song before you change it."
      }
    </p>
    <footer>
      <button type="button" on.click={router.push("/songs/{id}")}>"Cancel"</button>
      <button class="primary">"Save"</button>
    </footer>
  </form>
}

view SongFields(edit listing: Draft<Listing>, everyone: List<Person>) {
  var search = ""
  live chosen = (@listing.writers.value() else []).map(id => option_for(id, everyone))
  live matches = everyone
    .filter(person => not person.is_disabled and text_search.contains(label_of(person), @search))
    .first_items(100)
    .map(person => Option { value: person.id, label: label_of(person) })

  <Field label="Title" value={edit @listing.details.title} required autocomplete="off"/>
  <Field label="Artist, if there is one" value={edit @listing.details.artist} autocomplete="off"/>

  // If the list has no use for Enter, the browser would send the form, even with Shift held.
  <div
    class="stack picker"
    on.keydown={if event.key == "Enter" and event.in_text_field { event.prevent_default() }}
  >
    <label for="writers">"Cowriters"</label>
    <MultiSelect
      id="writers"
      placeholder="Search by name or email"
      chosen={@chosen}
      options={@matches}
      on.search={@search = value}
      on.change={@listing.writers.set(value.map(option => copy option.value))}
    />
    <small class="muted">
      "{@chosen.size} chosen. A song needs four or more. If someone is missing, "
      <a href="/people" target="_blank">"invite them"</a>
      "."
    </small>
  </div>
  <FixedShareFields listing={edit @listing} everyone={everyone}/>
}

// The address tells apart two people who have the same name.
fn label_of(person: Person) -> Text { "{isolated(person.name)} ({person.email})" }

fn option_for(id: Str, everyone: [Person]) -> Option {
  person = everyone.first_where(it => it.id == id)
  Option { value: id, label: if person is some(found) { label_of(found) } else { "No account" } }
}
