// A user's own account.
import widgets/toasts
import ../../src/account
import ./details_form { DetailsForm }
import ./layout { Field, Shell }
import ./sign_in { SignInForm }

view AccountScreen() at "/account" in Shell {
  live me = await Server.account.me()

  <title>"Your account"</title>
  if @me is some(me) {
    <header>
      <h1>"Your account"</h1>
      <button on.click={Server.sign_out("/")}>"Sign out"</button>
    </header>
    <div class="columns">
      <div class="card stack">
        <hgroup>
          <h2>"Your details"</h2>
          <p>"Other volunteers see your name. Only the librarian sees your number."</p>
        </hgroup>
        <DetailsForm id={me.id} details={me.details} may_rename={me.may_rename} on.saved={}/>
      </div>
      <div class="card stack"><h2>"Your password"</h2> <PasswordForm/></div>
    </div>
  } else {
    <SignInForm/>
  }
}

view PasswordForm() {
  <form
    on.submit={
      await Server.account.change_password(form)
      form.reset()
      toasts.show("Your password has been changed.", kind: :success)
    }
  >
    <Field
      label="Current password"
      name="old_password"
      type="password"
      required
      autocomplete="current-password"
    />
    <Field
      label="New password"
      name="new_password"
      type="password"
      required
      autocomplete="new-password"
    />
    <footer><button>"Change password"</button></footer>
  </form>
}
