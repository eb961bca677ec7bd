// The planners and their routes, so that a manager can find one to remove.
import json { Json }
import server/members { Members }
import ./access
import ./paging { Wanted }
import ./traffic { Routes }

data ListedPlanner { name: Text, routes: List<Text> }

pub type PlannerList { planners: List<ListedPlanner>, next: Text? }
pub PlannerList is Json { writes_null = true }

// One page of the planners, in the order that they joined.
pub fn PlannerList.new(everyone: Members, routes: Routes, wanted: Wanted) -> PlannerList {
  booked = route_names_by_planner(routes)
  var planners = List<ListedPlanner>(), after_last_planner: Text? = none, cursor = wanted.from

  // The library can't filter its pages, so this takes the members one at a time.
  loop {
    step = everyone.list(after: cursor, limit: 1)
    if step.items.first() is some(member) and access.is_just_a_planner(member) {
      if planners.size == wanted.limit { return PlannerList { planners, next: after_last_planner } }
      planners.push(ListedPlanner { name: member.name, routes: booked.get(member.id) else [] })
      after_last_planner = step.next
    }

    cursor = step.next else return PlannerList { planners, next: none }
  }
}

fn route_names_by_planner(routes: Routes) -> Map<Text, List<Text>> {
  var names = Map<Text, List<Text>>()
  for row in routes.all() { names.get_or_insert(row.value().planner, []).push(row.key()) }
  names
}
