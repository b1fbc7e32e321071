// Signing out. That erases the account's drafts from this browser, so it asks first.
import drafts
import widgets/dialog

pub fn sign_out() {
  is_sure = drafts.all.is_empty()
    or await dialog.confirm(
      "Sign out?",
      "Your unsaved drafts will be lost.",
      accept: "Sign out",
      decline: "Stay signed in",
      is_destructive: true,
    )

  if is_sure { Server.sign_out("/") }
}
