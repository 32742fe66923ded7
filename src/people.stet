// What keepers do to other people's accounts. They can demote or disable each other, but nobody can
// change their own account, so a keeper is always left.
//
// Nothing here sets a password or an address, since whoever can do that can sign in as anyone, and
// read what's private to them. People choose their own passwords, by a link that's mailed to them.
import fields
import server/backend { After, Staff, Tx }
import server/members
import server/password_reset
import ./account
import ./account { UserName }
import ./account_mail
import ./roles
import ./roles { Role }
import ./state { database, State }

// Nobody can invite the first keeper, so they come from the settings. If no keeper can sign in, a
// new ADMIN_EMAIL adds another, who can then disable the old ones.
pub fn add_first_keeper() {
  members.add_admin_from_env_with(
    "ADMIN_EMAIL",
    "ADMIN_PASSWORD",
    database,
    Role.keeper.rank(),
    (draft, keeper) => {
      draft.state.names.insert(keeper.id, free_keeper_name(draft.state))
    },
  )
}

fn free_keeper_name(db: State) -> UserName {
  var name: UserName = "Lab keeper", number = 1
  while not account.is_free(db, name) {
    number += 1
    name = UserName("Lab keeper {number}")
  }

  name
}

pub data Person {
  key id: Text,
  name: Text,
  email: Text,
  role: Role,
  is_invited: Bool,
  is_disabled: Bool,
  may_change: Bool,
}

pub Person is fields.Fields

export query list(keeper: Staff) -> List<Person> {
  database.members().list().items.map(member => Person {
    id: member.id,
    name: account.name_of(database.state(), member.id),
    email: member.name,
    role: roles.with_rank(member.role),
    is_invited: member.invited,
    is_disabled: member.disabled,
    may_change: member.id != keeper.id,
  })
}

// Adds a member, and mails them a link. Until they've used it, inviting them again sends a new one.
// Checking the mail settings needs a port, which a transaction can't use. So this returns `After`,
// and Invitation's `save` is the transaction.
export mutation invite(_: Staff, name: UserName, email: Text, role: Role) -> After<Invitation, ()> {
  account_mail.check_can_send()
  After(Invitation { name, email, role })
}

data Invitation { name: UserName, email: Text, role: Role }

Invitation is backend.Change {
  fn save(self, keeper: Staff, edit db: State, edit tx: Tx) {
    claim if succeeds {
      any password_reset.invite returned invitee { db.senders.row(invitee.id) == tx.user_id }
    }

    member = password_reset.invite(edit tx, @email, members.as_staff(keeper), database)
    members.set_role(edit tx, member.id, @role.rank(), members.as_staff(keeper), database)
    account.give_name(edit db, member.id, @name)
    db.senders.put(member.id, tx.user_id)
  }
}

export mutation withdraw(keeper: Staff, edit db: State, edit tx: Tx, id: Text) {
  remove_invitee(keeper, edit db, edit tx, id)
}

// Removes someone who hasn't accepted, which ends their link and frees their address and name.
fn remove_invitee(keeper: Staff, edit db: State, edit tx: Tx, id: Str) {
  claim if succeeds { members.withdraw_invitation(id: id) returned _ }

  members.withdraw_invitation(edit tx, id, members.as_staff(keeper), database)
  db.names.remove(id)
  db.senders.remove(id)
}

// Otherwise a keeper who's leaving could come back as one, under another address.
fn withdraw_all_sent_by(keeper: Staff, edit db: State, edit tx: Tx, sender_id: Str) {
  claim if succeeds {
    every id: Text {
      if (old db).senders.row(id) == sender_id {
        remove_invitee(id: id) returned _ or is_invited(id: id) returned false
      }
    }
  }

  // Nobody else's invitation is withdrawn.
  claim before remove_invitee(_, _, _, id) { (old db).senders.row(id) == sender_id }

  ids = db.senders.all_with_key(it => it.sender, sender_id).keys()
  for at, id in ids {
    invariant every done in ids[..at] {
      remove_invitee(id: done) returned _ or is_invited(id: done) returned false
    }

    if is_invited(tx, id) { remove_invitee(keeper, edit db, edit tx, id) }
  }
}

fn is_invited(tx: Tx, id: Str) -> Bool { tx.members.get(id)?.invited == true }

export mutation set_role(keeper: Staff, edit db: State, edit tx: Tx, id: Text, role: Role) {
  claim if succeeds and role is :developer { withdraw_all_sent_by(sender_id: id) returned _ }
  claim if role is :keeper { withdraw_all_sent_by never called }

  members.set_role(edit tx, id, role.rank(), members.as_staff(keeper), database)
  if role is not :keeper { withdraw_all_sent_by(keeper, edit db, edit tx, id) }
}

// For someone who has left. They're signed out and can't sign in, and their rows stay.
export mutation set_disabled(
  keeper: Staff,
  edit db: State,
  edit tx: Tx,
  id: Text,
  is_disabled: Bool,
) {
  claim if succeeds and is_disabled { withdraw_all_sent_by(sender_id: id) returned _ }
  claim if not is_disabled { withdraw_all_sent_by never called }

  if is_disabled {
    members.disable(edit tx, id, members.as_staff(keeper), database)
    withdraw_all_sent_by(keeper, edit db, edit tx, id)
  } else {
    members.enable(edit tx, id, members.as_staff(keeper), database)
  }
}
