// Who may do what. Everyone who is signed in may read the map, the runs and the totals, and each
// kind of write belongs to one role.
import error
import json { Json }
import server/http { SignedIn }
import server/saved_state { Tx }
import server/verbs

// `level` is the number that's stored with a member, so it must never change. The admin's is the
// highest, which lets them manage the other accounts. It doesn't give them the others' duties.
pub table Role | level: Int {
  truck        | 0
  engineer     | 1
  supervisor   | 2
  admin        | 3
}

pub Role is Json

pub fn role_at(level: Int) -> Role {
  Role.all.first_where(role => role.level == level) else panic("every member was given a Role")
}

fn permit(caller: SignedIn<Text>, role: Role) {
  if caller.role != role.level { fail error.forbidden("Only the {role} role may do this.") }
}

pub check Engineer { pub readonly caller: SignedIn<Text> }

pub Engineer is verbs.Caller<Text> {
  checks = ["engineer"]

  fn admit(take by: SignedIn<Text>, _given: (), edit _tx: verbs.NoDatabase) -> Engineer {
    permit(by, :engineer)
    Engineer { caller: by }
  }
}

pub check Supervisor { pub readonly caller: SignedIn<Text> }

pub Supervisor is verbs.Caller<Text> {
  checks = ["supervisor"]

  fn admit(take by: SignedIn<Text>, _given: (), edit _tx: verbs.NoDatabase) -> Supervisor {
    permit(by, :supervisor)
    Supervisor { caller: by }
  }
}

// A truck, or a supervisor who reports for one.
pub check Reporter { pub readonly caller: SignedIn<Text> }

pub Reporter is verbs.Caller<Text> {
  checks = ["truck or supervisor"]

  fn admit(take by: SignedIn<Text>, _given: (), edit _tx: verbs.NoDatabase) -> Reporter {
    if role_at(by.role) is not :truck | :supervisor {
      fail error.forbidden("Only a truck or a supervisor may do this.")
    }

    Reporter { caller: by }
  }
}

pub fn Reporter.may_correct(self) -> Bool { @caller.role == Role.supervisor.level }

// Who did something, by their account's name, and when.
pub data Stamp { by: Text, at: Moment }

pub fn stamp(tx: Tx) -> Stamp {
  member = tx.members.get(tx.user_id) else panic("the change is made for a member")
  Stamp { by: member.name, at: tx.now }
}
