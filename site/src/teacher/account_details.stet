// What a teacher sees by a student's name. For someone who has only just joined, the account may
// arrive a moment after the name.
import ../../../src/classes { Account }

// Two students can have the same name, but not the same address.
pub view Email(account: Account?) {
  email = account?.email else return

  <small class="muted email">{email}</small>
}

// Begins a question about the student, and ends with a space. It's empty until the account has
// come.
pub fn signs_in_as(name: Str, account: Account?) -> Text {
  if account is some(theirs) { "{name} signs in as {theirs.email}. " } else { "" }
}

pub view DisabledBadge(account: Account?) {
  if account?.is_disabled == true { <span class="badge danger">"Disabled"</span> }
}
