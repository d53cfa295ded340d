// The part of a song's form where an administrator enters its fixed shares.
import editing { Draft }
import icons { Icon }
import ../../share/typed_text { isolated }
import ../../src/fixed_share { FixedShare }
import ../../src/listings { Listing }
import ../../src/people { Person }
import ./layout { Field }

pub view FixedShareFields(edit listing: Draft<Listing>, everyone: List<Person>) {
  live writers = @listing.writers.value() else []

  <hgroup>
    <h2>"Fixed shares"</h2>
    <p>
      "Part of the song may be promised already, as for a sample or to a producer. It can have up to ten such shares, which have to total less than 100%. The ratings divide the rest."
    </p>
  </hgroup>
  for i, row in @listing.fixed_shares {
    <fieldset class="fixed-share">
      <legend>"Fixed share {i + 1}"</legend>
      <ShareFields
        share={edit @listing.fixed_shares[i].share}
        writers={@writers}
        everyone={everyone}
      />
      <div>
        <button
          type="button"
          class="ghost"
          aria-label="Remove fixed share {i + 1}"
          on.click={_ = @listing.fixed_shares.remove(i)}
        >
          <Icon name={icons.x}/>"Remove"
        </button>
      </div>
    </fieldset>
  }
  <div>
    <button type="button" on.click={@listing.fixed_shares.add().id.set("{Random.below(1 << 50)}")}>
      <Icon name={icons.plus}/>"Add a fixed share"
    </button>
  </div>
}

view ShareFields(edit share: Draft<FixedShare>, writers: List<Text>, everyone: List<Person>) {
  <div class="columns">
    <div>
      <label>
        "Held by"
        <select value={edit @share.holder} required>
          <option value="">"Choose…"</option>
          <option value="writer">"One of the writers"</option>
          <option value="outsider">"An outsider"</option>
        </select>
      </label>
    </div>
    if @share.holder.writer.is_on() {
      holder = @share.holder.writer.text()
      <div>
        <label>
          "Writer"
          <select value={edit @share.holder.writer} required>
            <option value="">"Choose…"</option>
            for id in writers { <option value={id}>{name_of(id, everyone)}</option> }

            // Taking a writer off the song doesn't quietly take their share away too.
            if not holder.is_empty() and not writers.has(holder) {
              <option value={holder}>"{name_of(holder, everyone)} (no longer listed)"</option>
            }
          </select>
        </label>
      </div>
    }
    if @share.holder.outsider.is_on() {
      <Field
        label="Outsider's name"
        value={edit @share.holder.outsider.name}
        required
        autocomplete="off"
      />
    }
  </div>
  <div class="columns">
    <Field
      label="Percentage"
      value={edit @share.percentage}
      required
      inputmode="decimal"
      autocomplete="off"
    />
    <Field label="Reason" value={edit @share.reason} required autocomplete="off"/>
  </div>
  if @share.holder.outsider.is_on() {
    <div class="columns">
      <Field label="Society, if any" value={edit @share.holder.outsider.credit.society}/>
      <Field
        label="IPI number, if any"
        value={edit @share.holder.outsider.credit.ipi}
        inputmode="numeric"
      />
      <Field label="Publisher, if any" value={edit @share.holder.outsider.credit.publisher}/>
    </div>
  }
}

fn name_of(id: Str, everyone: [Person]) -> Text {
  isolated(everyone.first_where(person => person.id == id)?.name else "No account")
}
