// A user's own account.
import ../../src/account
import ../../src/notices
import ./layout { Field, Shell }

view AccountScreen() at "/account" in Shell {
  live wants_mail = await Server.notices.wants_mail()
  var is_changed = false

  <title>"Your account"</title>
  <h1>"Your account"</h1>
  <div class="card short-form">
    <label>
      <input
        type="checkbox"
        role="switch"
        checked={Server.notices.set_mail.pending.last()?.args.is_on else @wants_mail}
        on.change={Server.notices.set_mail(checked)}
      />
      "Mail me my unread notices each day at 08:00 UTC"
    </label>
  </div>
  <form
    class="card short-form"
    on.submit={
      @is_changed = false
      await Server.account.change_password(form)
      form.reset()
      @is_changed = true
    }
  >
    <Field
      label="Current password"
      name="old_password"
      type="password"
      required
      autocomplete="current-password"
    />
    <Field
      label="New password"
      name="new_password"
      type="password"
      required
      autocomplete="new-password"
    />
    <button class="primary">"Change password"</button>
    <p role="status">
      if @is_changed { "Your password has been changed." }
    </p>
  </form>
}
