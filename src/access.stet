// Who may do what. All staff work for one advice line and share its data, so a handler only has to
// name the lowest role that may call it.
import json { Json }
import server/http
import server/saved_state { Tx }
import server/verbs

// Each role can do everything that the ones above it in this table can.
pub table Role | level: Int {
  adviser      | 0
  officer      | 1
  coordinator  | 2
  admin        | 3
}

pub Role is Json

// A founding admin's level is above the table's, and above that of every earlier founding admin.
// That's all that sets them apart, since an account can only be changed from a higher level.
pub fn new_founding_level(levels: [Int]) -> Int {
  claim result > Role.admin.level and every level in levels { result > level }

  max(levels.max() else Role.admin.level, Role.admin.level) + 1
}

pub fn Role.of_level(level: Int) -> Role {
  Role.all.last_where(role => role.level <= level) else panic("no level is below an adviser's")
}

pub type Adviser = http.SignedIn<Text>
pub type Officer = verbs.HasRole<Text, 1>
pub type Coordinator = verbs.HasRole<Text, 2>
pub type Admin = http.Staff<Text>

// A mistaken post can be withdrawn by whoever made it, or by a coordinator.
pub fn may_withdraw(tx: Tx, posted_by: Str) -> Bool {
  tx.user_id == posted_by or tx.role >= Role.coordinator.level
}
