// Finds a day's best plans, and checks each of them before it's shown.
import ./budget
import ./candidates
import ./choice
import ./day { Day }
import ./line { Work }
import ./measures { ranking }
import ./plan { Plan }
import ./rules
import ./waste

// Returns the best plans that were found, with the best first.
pub fn best_plans(today: Day) -> List<Plan> {
  claim every chosen in result { rules.is_safe(today, chosen) }
  claim every chosen in result { waste.find(today, chosen) is none }
  claim result.size <= 3
  claim every chosen in result {
    rules.planes_lacking(today, chosen) == rules.planes_lacking(today, result[0])
  }

  claim every i in 1..result.size { ranking(today, result[i - 1]) <= ranking(today, result[i]) }

  found = find_plans(today, budget.allowance(today))
  fewest = found.map(chosen => rules.planes_lacking(today, chosen)).min() else return []
  plans = found
    .filter(chosen => rules.planes_lacking(today, chosen) == fewest)
    .sorted_by(chosen => chosen.cost(today))
  if not plans.all(chosen => rules.is_safe(today, chosen)) {
    panic("the search made a plan that breaks a rule")
  }

  plans
}

fn find_plans(today: Day, allowance: Work) -> List<Plan> {
  claim every chosen in result { waste.find(today, chosen) is none }
  claim result.size <= 3

  choice.choose(today, candidates.find(today, allowance))
}
