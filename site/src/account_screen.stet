// A user's own account.
import editing { Draft }
import widgets/toasts
import ../../src/account
import ../../src/credits { Credit }
import ./layout { Field, Shell }

view AccountScreen() at "/account" in Shell {
  live name = await Server.account.my_name()
  live credit = await Server.credits.mine()

  <title>"Your account · Fair Measure"</title>
  <h1>"Your account"</h1>
  <div class="columns">
    <div class="stack"><NameForm saved={@name}/> <CreditForm saved={@credit}/></div>
    <div><PasswordForm/></div>
  </div>
}

view NameForm(saved: account.UserName) {
  var draft = Draft.of(saved)

  <form
    class="card"
    edits={edit @draft}
    key={1}
    on.submit={
      await Server.account.rename(form)
      toasts.show("Your name has been saved.", kind: :success)
    }
  >
    <hgroup>
      <h2>"How you're credited"</h2>
      <p>"Earlier sheets and your songs' histories keep the name that they have."</p>
    </hgroup>
    <Field label="Name" value={edit @draft} required autocomplete="name"/>
    <button>"Save name"</button>
  </form>
}

view CreditForm(saved: Credit) {
  var draft = Draft.of(saved)

  <form
    class="card"
    edits={edit @draft}
    key={1}
    on.submit={
      await Server.credits.update(form)
      toasts.show("Your details have been saved.", kind: :success)
    }
  >
    <hgroup>
      <h2>"Details for your split sheets"</h2>
      <p>"These are optional. They appear beside your name on all your sheets."</p>
    </hgroup>
    <Field label="Collecting society" value={edit @draft.society} placeholder="ASCAP, BMI, PRS…"/>
    <Field label="IPI number" value={edit @draft.ipi} inputmode="numeric"/>
    <Field label="Publisher" value={edit @draft.publisher}/>
    <button class="primary">"Save details"</button>
  </form>
}

view PasswordForm() {
  var is_changed = false

  <form
    class="card"
    on.submit={
      @is_changed = false
      await Server.account.change_password(form)
      form.reset()
      @is_changed = true
    }
  >
    <h2>"Password"</h2>
    <Field
      label="Current password"
      name="old_password"
      type="password"
      required
      autocomplete="current-password"
    />
    <Field
      label="New password"
      name="new_password"
      type="password"
      required
      autocomplete="new-password"
    />
    <button>"Change password"</button>
    <p role="status">
      if @is_changed { "Your password has been changed." }
    </p>
  </form>
}
