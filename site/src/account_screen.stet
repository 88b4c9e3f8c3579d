// A user's own account.
import editing { Draft }
import widgets/toasts
import ../../src/account { UserName }
import ./layout { Field, Shop }

view AccountScreen() at "/account" in Shop {
  live me = await Server.account.me()

  <title>"Your account"</title>
  <h1>"Your account"</h1>
  <div class="columns">
    <div><NameForm name={@me.name}/></div>
    <div><PasswordForm/></div>
  </div>
}

view NameForm(name: UserName) {
  var draft = Draft.of(name)

  <form
    class="panel"
    edits={edit @draft}
    key="name"
    on.submit={
      await Server.account.rename(form)
      toasts.show("Your name has been saved.", kind: :success)
    }
  >
    <h2>"The name on your folder"</h2>
    <Field label="Name" value={edit @draft} required autocomplete="name"/>
    <footer><button>"Save name"</button></footer>
  </form>
}

view PasswordForm() {
  var is_changed = false

  <form
    class="panel"
    on.submit={
      @is_changed = false
      await Server.account.change_password(form)
      form.reset()
      @is_changed = true
    }
  >
    <h2>"Your password"</h2>
    <Field
      label="Current password"
      name="old_password"
      type="password"
      required
      autocomplete="current-password"
    />
    <Field
      label="New password"
      name="new_password"
      type="password"
      required
      autocomplete="new-password"
    />
    <footer><button>"Change password"</button></footer>
    <p role="status">
      if @is_changed { "Your password has been changed." }
    </p>
  </form>
}
