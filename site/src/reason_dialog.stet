// The dialog in which staff say why they're sending a weighing back, or declining a request.
import calls { Seen }
import ../../src/notebook { Reason }
import ./forms { Field, FormButtons, FormDialog }

// Keeps an open dialog to the run that it was opened for. Its row may move on to another, which the
// reason isn't meant for. So the dialog follows `shown` only while `may_follow` says so of what it
// was opened for, and otherwise sends that, for the server to say why it's too late.
//
// `shown_seen` is from the row's own `calls.deciding_on`.
pub helper keeping_to_run<T: Owned + Copy + Equal>(
  shown: T,
  shown_seen: Seen<T>,
  may_follow: fn(T) -> Bool,
) {
  var opened_for: T? = none
  live left_behind: T? = if @opened_for is some(it) and not may_follow(it) { it } else { none }

  // What the dialog is about. It's none while that's closed.
  pub live subject: T? = if @opened_for is none { none } else { @left_behind else shown }

  // allow(unchecked-edit): it's just what the dialog shows, and no refresh changes it.
  pub live seen: Seen<T> = if @left_behind is some(it) { Seen.of(it) } else { shown_seen }

  pub fn open() { @opened_for = shown }
  pub fn close() { @opened_for = none }
}

// `detail` says what they're refusing, since that can change behind the dialog.
pub view ReasonDialog(title: Str, detail: Str, accept: Str, on.give: Reason, on.close) {
  fn give(reason: Reason) {
    await on.give(reason)
    on.close()
  }

  <FormDialog title={title} on.close={on.close()}>
    <p>{detail}</p>
    <form on.submit={await give(form)}>
      <Field
        label="Reason"
        name="reason"
        placeholder="The student will see this."
        required
        autofocus
        autocomplete="off"
      />
      <FormButtons accept={accept} on.cancel={on.close()}/>
    </form>
  </FormDialog>
}
