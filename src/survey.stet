// All that's known about a tunnel's fractures. The sheets and the report are both made from this.
import ./clusters { Quorum, Spread }
import ./families { Group, Grouping }
import ./orientation { likeness_at, most_likeness_at }
import ./readings { Reading }
import ./tunnel { Tunnel }

pub type Survey {
  pub readonly tunnel: Tunnel,
  pub readonly readings: List<Reading>,
  pub readonly grouping: Grouping,
  pub readonly spread: Spread,
}
  claim @grouping.group_of.size == @readings.size
  claim clusters.are_apart(@grouping.centers, most_likeness_at(1.5 * @spread))
  claim every at, reading in @readings {
    families.belongs(
      reading.orientation.pole(),
      @grouping.group_of[at],
      @grouping.centers,
      likeness_at(@spread),
    )
  }

pub fn Survey.new(
  tunnel: Tunnel,
  take readings: List<Reading>,
  spread: Spread,
  quorum: Quorum?,
) -> Survey {
  claim identical(result.readings, readings) and identical(result.tunnel, tunnel)
  claim identical(result.spread, spread)
  claim every index in 0..result.grouping.centers.size {
    result.grouping.group_of.count_of(:family(index)) >= (quorum else 3)
  }

  poles = readings.map(reading => reading.orientation.pole())
  grouping = Grouping.of(poles, spread, quorum else families.usual_quorum(readings.size))
  Survey { tunnel, readings, grouping, spread }
}

// Returns a group's name and its mean orientation, as in "Family 2, mean 045/60".
pub fn Survey.describe(self, group: Group) -> Text {
  match group {
    :family(index) => "Family {index + 1}, mean {@grouping.mean(index).notation()}"
    :ungrouped => "Ungrouped"
  }
}
