// Adds poles up into crowds, and finds the crowds that are near a pole.
part of clusters

// Some poles around a center: how many there are, and the sum of their unit vectors.
type Crowd { center: Pole, size: Size = 0, sum: Vec3<F64> = Vec3.zero() }

fn Crowd.of(pole: Pole) -> Crowd { Crowd { center: pole, size: 1, sum: pole.vector() } }

// The other poles are first turned to this crowd's side. Otherwise steep planes that slope opposite
// ways would cancel out, and leave a flat mean.
fn Crowd.plus(self, other: Crowd) -> Crowd {
  turned = if other.sum.dot(@center.vector()) < 0.0 { -other.sum } else { other.sum }
  Crowd { center: @center, size: @size + other.size, sum: @sum + turned }
}

fn Crowd.plus_each(self, others: [Crowd]) -> List<Crowd> { others.map(other => @plus(other)) }

fn Crowd.plus_all(self, others: [Crowd]) -> Crowd {
  var total = copy self
  for other in others { total = total.plus(other) }
  total
}

fn Crowd.mean(self) -> Pole { upper_side(Pole.along(@sum)) }

fn near(pole: Pole, crowds: [Crowd], least: Int) -> List<Crowd> {
  crowds.filter(crowd => likeness(crowd.center, pole) >= least)
}

fn total_near(pole: Pole, crowds: [Crowd], least: Int) -> Crowd {
  Crowd { center: pole }.plus_all(near(pole, crowds, least))
}

// Joins grains into bunches, each within this many degrees of its first grain.
fn bunch(grains: [Crowd], degrees: F64) -> List<Crowd> {
  least = likeness_at(degrees)
  var bunches = List<Crowd>()
  for grain in grains {
    if edit bunches.last_where(crowd => likeness(crowd.center, grain.center) >= least)
        is some(found) {
      found = found.plus(grain)
    } else {
      bunches.push(grain)
    }
  }

  bunches.map(crowd => Crowd { ..crowd, center: crowd.mean() })
}

// Returns the crowd within this many degrees of each grain. Poles that are close are about as steep
// as each other, which saves comparing every pair.
fn surroundings(grains: [Crowd], degrees: F64) -> List<Crowd> {
  (least, margin) = (likeness_at(degrees), (1.1 * degrees).to_radians())
  ordered = grains.sorted_by(grain => grain.center.up.abs())
  heights = ordered.map(grain => grain.center.vector().z.abs())
  List.filled_by(ordered.size, at => {
    from = heights.partition_point(height => height < heights[at] - margin)
    to = heights.partition_point(height => height < heights[at] + margin)
    total_near(ordered[at].center, ordered[from..to], least)
  })
}
