// What facilitators do to people's accounts. They can demote or disable each other, but not
// themselves, so one is always left.
//
// Nothing here sets a password or an address, since whoever can do that can sign in as anyone, and
// read what's private to them. People choose their own passwords, by a link that's mailed to them.
import calls { Edit }
import fields
import unicode
import server/backend { After, Staff, Tx }
import server/members
import server/password_reset
import ./account
import ./account { UserName }
import ./account_mail
import ./roles
import ./roles { Role }
import ./state { database, State }

fn is_same_name(a: Str, b: Str) -> Bool { unicode.name_key(a) == unicode.name_key(b) }

fn is_taken(db: State, name: Str) -> Bool {
  db.names.count_by(it => it.name_key, unicode.name_key(name)) > 0
}

// Someone can keep the name that they have, even if they share it from before that was refused.
fn give_name(edit db: State, id: Str, name: UserName) {
  is_theirs = db.names.get(id) is some(own) and is_same_name(own, name)
  if is_taken(db, name) and not is_theirs {
    fail calls.invalid("Someone else has that name. Try adding an initial.")
  }

  db.names.put(id, name)
}

// Nobody is there to choose another name at start-up, so one that's taken gets a number.
fn stand_in_name(db: State) -> UserName {
  claim not is_taken(db, result)

  var name: UserName = "Facilitator", number = 1
  while is_taken(db, name) {
    number += 1
    name = UserName.of("Facilitator {number}") else panic("that's short enough")
  }

  name
}

// If the role went to whoever joined first, a stranger could take over a new server. If no
// facilitator can sign in, a new ADMIN_EMAIL adds another, who can then disable the old ones.
pub fn add_first_facilitator() {
  members.add_admin_from_env_with(
    "ADMIN_EMAIL",
    "ADMIN_PASSWORD",
    database,
    Role.facilitator.rank(),
    (draft, admin) => {
      // The library promises this, but the proof of the rule about names can't see that.
      if draft.tx.role < Role.facilitator.rank() { panic("this change is the new facilitator's") }
      draft.state.names.insert(admin.id, stand_in_name(draft.state))
    },
  )
}

pub data Person {
  key id: Text,
  name: UserName,
  email: Text,
  role: Role,
  is_invited: Bool,
  is_disabled: Bool,
  may_change: Bool,
}

pub Person is fields.Fields

export query list(staff: Staff) -> List<Person> {
  database.members().list().items.map(member => Person {
    id: member.id,
    name: account.name_of(database.state(), member.id),
    email: member.name,
    role: roles.with_rank(member.role),
    is_invited: member.invited,
    is_disabled: member.disabled,
    may_change: member.id != staff.id,
  })
}

// Adds a member, and mails them a link. Until they've used it, inviting them again under the same
// name sends a new one. Checking the mail settings needs a port, which a transaction can't use. So
// this returns `After`, and Invitation's `save` is the transaction.
export mutation invite(_: Staff, name: UserName, email: Text) -> After<Invitation, ()> {
  account_mail.check_can_send()
  After(Invitation { name, email })
}

data Invitation { name: UserName, email: Text }

Invitation is backend.Change {
  fn save(self, staff: Staff, edit db: State, edit tx: Tx) {
    // No account passes to someone else, as its role would go with it.
    claim every id: Text {
      if (old db).names.row(id) is some(was) {
        db.names.row(id) is some(name) and unicode.name_key(name) == unicode.name_key(was)
      }
    }

    member = password_reset.invite(edit tx, @email, members.as_staff(staff), database)

    // Failing undoes the new link and its mail.
    if db.names.get(member.id) is some(invitee) and not is_same_name(invitee, @name) {
      fail calls.invalid(
        "{invitee} has an invitation waiting at that address. You can withdraw it first, with “Cancel invitation” in their row."
      )
    }

    give_name(edit db, member.id, @name)
  }
}

// Removes someone who hasn't accepted, which ends their link and frees their address.
export mutation withdraw(staff: Staff, edit db: State, edit tx: Tx, id: Text) {
  members.withdraw_invitation(edit tx, id, members.as_staff(staff), database)
  db.names.remove(id)
}

export mutation rename(_: Staff, edit db: State, id: Text, change: Edit<UserName>) -> UserName {
  name = change.over(db.names.get(id) else fail calls.not_found("We can't find that person."))
  give_name(edit db, id, name)
  name
}

export mutation set_role(staff: Staff, edit _db: State, edit tx: Tx, id: Text, role: Role) {
  members.set_role(edit tx, id, role.rank(), members.as_staff(staff), database)
}

// For someone who has left. They're signed out and can't sign in, and their rows stay.
export mutation set_disabled(
  staff: Staff,
  edit _db: State,
  edit tx: Tx,
  id: Text,
  is_disabled: Bool,
) {
  if is_disabled {
    members.disable(edit tx, id, members.as_staff(staff), database)
  } else {
    members.enable(edit tx, id, members.as_staff(staff), database)
  }
}
