// What staff do to other people's accounts. Each can change those of a lower rank, and instructors
// can also demote or disable each other. Nobody can change their own, so an instructor is always
// left.
//
// Nothing here sets a password or an address, since whoever can do that can sign in as anyone, and
// read what's private to them. People choose their own passwords, by a link that's mailed to them.
import calls { Edit }
import fields
import server/backend { After, Staff, Tx }
import server/members
import server/password_reset
import ./access
import ./account
import ./account { UserName }
import ./account_mail
import ./roles
import ./roles { Role }
import ./state { database, State, Student }

// If the role went to whoever joined first, a stranger could take over a new server. If no
// instructor can sign in, a new ADMIN_EMAIL adds another, who can then disable the old ones.
pub fn add_first_admin() {
  members.add_admin_from_env_with(
    "ADMIN_EMAIL",
    "ADMIN_PASSWORD",
    database,
    Role.instructor.rank(),
    (draft, admin) => { draft.state.names.insert(admin.id, "Instructor") },
  )
}

pub type Status = waiting | invited | active | disabled

pub data Person {
  key id: Text,
  name: UserName,
  email: Text,
  role: Role,
  status: Status,
  has_notebook: Bool,
  may_change: Bool,
  may_rename: Bool,
}

pub Person is fields.Fields

export query list(staff: Staff) -> List<Person> {
  db = database.state()
  database.members().list().items.map(member => Person {
    id: member.id,
    name: account.name_of(db, member.id),
    email: member.name,
    role: roles.with_rank(member.role),
    status: status_of(db, member),
    has_notebook: db.has_notebook(member.id),
    may_change: access.may_change(staff, member),
    may_rename: access.may_rename(staff, member),
  })
}

fn status_of(db: State, member: members.Member) -> Status {
  if member.disabled { return :disabled }
  if access.is_waiting(db, member.id, member.role) { return :waiting }
  if member.invited { :invited } else { :active }
}

export mutation enroll(_: Staff, edit db: State, edit tx: Tx, id: Text) {
  if not may_study(account_of(tx, id)) {
    fail calls.invalid("Only a student whose account is enabled can be enrolled.")
  }

  db.students.put(id, Student {})
}

export mutation rename(
  staff: Staff,
  edit db: State,
  edit tx: Tx,
  id: Text,
  change: Edit<UserName>,
) -> UserName {
  if not access.may_rename(staff, account_of(tx, id)) {
    fail calls.forbidden("Only an instructor can rename other staff.")
  }

  name = change.over(account.name_of(db, id))
  db.names.put(id, name)
  name
}

fn account_of(tx: Tx, id: Str) -> members.Member {
  tx.members.get(id) else fail calls.not_found("That account has been removed.")
}

fn may_study(member: members.Member) -> Bool {
  not member.disabled and not roles.is_staff(member.role)
}

// Keeps the class list in line with an account that staff have just changed.
fn update_class(edit db: State, tx: Tx, id: Str) {
  if may_study(account_of(tx, id)) {
    db.students.put(id, Student {})
  } else {
    db.students.remove(id)
  }
}

// Adds a member, and mails them a link. Until they've used it, inviting them again sends a new one.
// Checking the mail settings needs a port, which a transaction can't use. So this returns `After`,
// and Invitation's `save` is the transaction.
export mutation invite(_: Staff, name: UserName, email: Text, role: Role) -> After<Invitation, ()> {
  account_mail.check_can_send()
  After(Invitation { name, email, role })
}

data Invitation { name: UserName, email: Text, role: Role }

Invitation is backend.Change {
  fn save(self, staff: Staff, edit db: State, edit tx: Tx) {
    if @role is not :student { roles.check_instructor(staff.role) }
    member = password_reset.invite(edit tx, @email, members.as_staff(staff), database)
    members.set_role(edit tx, member.id, @role.rank(), members.as_staff(staff), database)
    db.names.put(member.id, @name)
    update_class(edit db, tx, member.id)
  }
}

// Removes someone who hasn't accepted, which ends their link and frees their address.
export mutation withdraw(staff: Staff, edit db: State, edit tx: Tx, id: Text) {
  members.withdraw_invitation(edit tx, id, members.as_staff(staff), database)
  db.names.remove(id)
  db.students.remove(id)
}

export mutation set_role(staff: Staff, edit db: State, edit tx: Tx, id: Text, role: Role) {
  roles.check_instructor(staff.role)
  members.set_role(edit tx, id, role.rank(), members.as_staff(staff), database)
  update_class(edit db, tx, id)
}

// For someone who has left. They're signed out and can't sign in, and their rows stay.
export mutation set_disabled(
  staff: Staff,
  edit db: State,
  edit tx: Tx,
  id: Text,
  is_disabled: Bool,
) {
  if is_disabled {
    members.disable(edit tx, id, members.as_staff(staff), database)
  } else {
    members.enable(edit tx, id, members.as_staff(staff), database)
  }

  update_class(edit db, tx, id)
}
