// Who may do what. A higher role includes the lower ones, and anyone who joins starts as a plain
// member.
import server/http
import server/members { Member, Members }
import server/saved_state { Tx }
import server/verbs
import ./route { Route }

pub const member_role = 0
pub const planner_role = 1
pub const manager_role = 2

pub type Planner = verbs.HasRole<Text, planner_role>
pub type Manager = http.Staff<Text>

pub fn is_just_a_planner(member: Member) -> Bool { member.role == planner_role }

pub fn may_book(tx: Tx, route: Route) -> Bool {
  tx.role >= planner_role and route.planner == tx.user_id
}

pub fn may_cancel(user_id: Str, role: Int, route: Route) -> Bool {
  role >= manager_role or role >= planner_role and route.planner == user_id
}

// Those who stop being managers when a start names this one. Only a manager replaces anyone, so one
// is always left.
pub fn managers_replaced_by(name: Str, everyone: Members) -> List<Member> {
  named = everyone.any_by_name(name) else return []
  if named.role < manager_role { return [] }
  everyone.list().items.filter(member => member.role >= manager_role and member.id != named.id)
}
