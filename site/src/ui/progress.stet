// Which of the things to try have been done since the page opened.
import ../rules/service { Service }
import ./goals { Goal }

pub var goals_met = List<Goal>()

// Goals are only looked at after something has changed, and not on every frame.
pub fn note(service: Service, before_cut: Service? = none) {
  for goal in Goal.all {
    if not @goals_met.has(goal) and goal.is_met(service, before_cut: before_cut) {
      @goals_met.push(goal)
    }
  }
}
