// Sorts fractures into families of similar orientation. A fracture is named by its position in the
// list of readings.
import ./clusters { Quorum, Spread }
import ./orientation { Orientation, Pole, likeness, likeness_at, most_likeness_at }

pub type Group = family(Size) | ungrouped

pub type Grouping {
  pub readonly centers: List<Pole>,    // of each family, largest family first
  pub readonly group_of: List<Group>,  // for each fracture
}
  claim every group in @group_of {
    if group is :family(index) { index < @centers.size }
  }

// In a large survey, three stray fractures are alike by chance, so the quorum grows with it.
pub fn usual_quorum(fracture_count: Size) -> Quorum { max(3, fracture_count.ceil_div(20)) }

pub fn Grouping.of(poles: [Pole], spread: Spread, quorum: Quorum) -> Grouping {
  claim result.group_of.size == poles.size
  claim every at, pole in poles {
    belongs(pole, result.group_of[at], result.centers, likeness_at(spread))
  }

  claim clusters.are_apart(result.centers, most_likeness_at(1.5 * spread))
  claim every index in 0..result.centers.size { result.group_of.count_of(:family(index)) >= quorum }

  claim every next in 1..result.centers.size {
    result.group_of.count_of(:family(next)) <= result.group_of.count_of(:family(next - 1))
  }

  // One plane is never split between groups, from whichever side it was recorded.
  claim every a, first in poles {
    every b, second in poles {
      if second == first or second == first.opposite() { result.group_of[a] == result.group_of[b] }
    }
  }

  centers = clusters.find_centers(poles, spread, quorum)
  least = likeness_at(spread)
  group_of = poles.map(pole => group_for(pole, centers, least))
  prove every index in 0..centers.size {
    group_of.count_of(:family(index)) == clusters.crowd_size(index, centers, poles, least)
  }

  Grouping { centers, group_of }
}

// A member is within the spread of its family's middle, and no other family's is nearer. A fracture
// is ungrouped only if it's within the spread of none.
pub spec fn belongs(pole: Pole, group: Group, centers: [Pole], least: Int) -> Bool {
  match group {
    :family(index) => index < centers.size
      and likeness(pole, centers[index]) >= least
      and every other in centers { likeness(pole, other) <= likeness(pole, centers[index]) }
    :ungrouped => every center in centers { likeness(pole, center) < least }
  }
}

fn group_for(pole: Pole, centers: [Pole], least: Int) -> Group {
  claim belongs(pole, result, centers, least)

  if clusters.nearest_center(pole, centers, least) is some(at) { :family(at) } else { :ungrouped }
}

pub fn Grouping.mean(self, family: Size) -> Orientation { @centers[family].orientation() }

// Returns each family, and then the ungrouped.
pub fn Grouping.groups(self) -> List<Group> {
  claim every group in @group_of { result.count_of(group) == 1 }

  var groups = List<Group>()
  for next in 0..@centers.size {
    invariant every group: Group {
      groups.count_of(group) == if group is :family(index) and index < next { 1 } else { 0 }
    }

    groups.push(:family(next))
  }

  groups.push(:ungrouped)
  groups
}

pub fn Grouping.members(self, group: Group) -> List<Size> {
  claim every fracture in 0..@group_of.size {
    result.count_of(fracture) == if @group_of[fracture] == group { 1 } else { 0 }
  }

  var members = List<Size>()
  for fracture, its_group in @group_of {
    invariant every other in 0..@group_of.size {
      members.count_of(other) == if other < fracture and @group_of[other] == group { 1 } else { 0 }
    }

    if its_group == group { members.push(fracture) }
  }

  members
}

// Going through the members of every group meets each fracture exactly once.
pub proof fn each_is_listed_once(grouping: Grouping, fracture: Size) {
  require fracture < grouping.group_of.size

  claim grouping.groups().count_of(grouping.group_of[fracture]) == 1
  claim every group in grouping.groups() {
    grouping.members(group).count_of(fracture)
      == if group == grouping.group_of[fracture] { 1 } else { 0 }
  }
}
