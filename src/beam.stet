import ./plan { Cost }
import ./roster { Roster }

// This stops small variations on the leader from crowding out the other approaches.
const rosters_per_approach = 8

// The cheapest few different rosters that were offered, with the cheapest first.
pub data Beam { width: Int, rosters: List<Roster> = [] }

// A roster has to cost less than this to get in.
pub fn Beam.limit(self) -> Cost {
  if @rosters.size < @width { plan.no_limit } else { @rosters[@width - 1].cost }
}

pub fn Beam.offer(edit self, take offered: Roster) {
  if @rosters.any(kept => kept.fingerprint == offered.fingerprint) { return }
  approach = offered.approach
  @rosters.insert(@rosters.partition_point(kept => kept.cost <= offered.cost), offered)
  alike = @rosters.count(kept => kept.approach == approach)
  if alike > rosters_per_approach {
    _ = @rosters.remove(
      @rosters.find_last_where(kept => kept.approach == approach) else panic("one was just added")
    )
  }

  @rosters.truncate(@width)
}
