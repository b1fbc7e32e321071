// A user's own account.
import editing { Draft }
import widgets/toasts
import ../../src/account { UserName }
import ./fields { Field }
import ./layout { Shell }
import ./sign_out { sign_out }
import ./typed_text { RightToLeftNotices }

view AccountScreen() at "/account" in Shell {
  live name = await Server.account.my_name()
  var is_changed = false

  <title>"Your account"</title>
  <header>
    <h1>"Your account"</h1>
    <button on.click={await sign_out()}>"Sign out"</button>
  </header>
  <NameForm name={@name}/>
  <form
    class="card short-form"
    on.submit={
      @is_changed = false
      await Server.account.change_password(form)
      form.reset()
      @is_changed = true
    }
  >
    <Field
      label="Current password"
      name="old_password"
      type="password"
      required
      autocomplete="current-password"
    />
    <Field
      label="New password"
      name="new_password"
      type="password"
      required
      autocomplete="new-password"
    />
    <button class="primary">"Change password"</button>
    <p role="status">
      if @is_changed { "Your password has been changed." }
    </p>
  </form>
}

view NameForm(name: UserName) {
  var draft = Draft.of(name)

  <form
    class="card short-form"
    edits={edit @draft}
    key={1}
    on.submit={
      await Server.account.rename(form)
      toasts.show("Your name has been changed.", kind: :success)
    }
  >
    <Field label="Name" value={edit @draft} required autocomplete="name"/>
    <RightToLeftNotices/>
    <button class="primary">"Change name"</button>
  </form>
}
