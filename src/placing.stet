// Searches for a place for one label: first on its trace, and then beside it.
part of labels

// A label beside a trace is no further from it than this.
const max_distance = 5.0

// Reserves room for the first of `wordings` that fits on the trace, or else beside it. That's as
// near as can be to `wanted`, or else to the trace's middle.
fn Paper.place(edit self, side: Side, wordings: [List<Text>], wanted: Spot? = none) -> Label? {
  goal = wanted else try side.spots.get(side.spots.size / 2)
  for is_beside in [false, true] {
    if is_beside and not @may_go_beside(side, wordings) { break }
    for lines in wordings {
      size = size_of(lines)
      found = if is_beside { @room_beside(side, size, goal) } else { @room_on(side, size, goal) }
      middle = found else continue
      area = Area.around(middle, size)
      @occupied.reserve(area)
      return Label { owner: side.owner, lines, area }
    }
  }

  none
}

fn Paper.room_on(self, side: Side, size: Spot, goal: Spot) -> Spot? {
  side.spots.sorted_by(spot => (spot - goal).length_squared()).first_where(spot => {
    area = Area.around(spot, size)
    @has_room(area, side.owner) and @leaves_signs(area, side)
  })
}

// A label that doesn't fit on its trace goes beside it only if the trace is cramped, or if just the
// trace's signs are in the way. It doesn't if other traces crowd it out.
fn Paper.may_go_beside(self, side: Side, wordings: [List<Text>]) -> Bool {
  (largest, smallest) = (size_of(wordings[0]), size_of(wordings[wordings.size - 1]))
  side.is_cramped(largest)
    or (not side.signs.is_empty()
      and side.spots.any(spot => @has_room(Area.around(spot, smallest), side.owner)))
}

// Returns whether all of a trace is near its landmarks, as a short one is. One that gets further
// from them has room for a label next to its symbol.
fn Side.is_cramped(self, size: Spot) -> Bool {
  reach = 2.0 * (size + clear_box).length()
  @spots.all(spot => @landmarks.any(landmark => (spot - landmark).length() <= reach))
}

fn Paper.room_beside(self, side: Side, size: Spot, goal: Spot) -> Spot? {
  usual = (side.landmarks + [goal]).flat_map(anchor => middles_around(anchor, size))
  best = @best_beside(side, size, goal, usual, none)
  if best?.lead == clear_lead { return best?.middle }

  // None of the usual places is clearly this trace's, so every place near it is tried.
  @best_beside(side, size, goal, @occupied.vacancies(side.spots, size, max_distance), best)?.middle
}

data Choice { middle: Spot, lead: F64, detour: F64 }

fn Choice.beats(self, rival: Choice?) -> Bool {
  other = rival else return true
  (@lead, -@detour) > (other.lead, -other.detour)
}

// Returns the place nearest to `goal` that has a clear lead, or else the one with the largest.
// `best` is the one to beat.
fn Paper.best_beside(
  self,
  side: Side,
  size: Spot,
  goal: Spot,
  middles: [Spot],
  take best: Choice?,
) -> Choice? {
  // A crowded sheet has many strokes to look through, but hardly any room, so that's asked first.
  first = middles.find_where(middle => @has_room(Area.around(middle, size), none)) else return best
  nearby = Nearby.of(side, size, @strokes)

  // A label off the trace's tip looks as if it hid more of the trace, so that counts as further.
  along = (side.spots[side.spots.size - 1] - side.spots[0]).normalize_or_zero()
  for middle in middles[first..] {
    if (middle.x > @face_x) != side.is_ahead { continue }
    detour = (middle - goal).length() + 2.0 * (middle - goal).dot(along).abs()
    area = Area.around(middle, size)
    could_win = Choice { middle, detour, lead: clear_lead }.beats(best)
    if not (could_win and @has_room(area, none)) { continue }

    lead = nearby.lead(area) else continue
    choice = Choice { middle, detour, lead }
    if choice.beats(best) and @is_in_sight(area, side) { best = choice }
  }

  best
}

// With another trace between a label and its own, it would seem to belong to that one.
fn Paper.is_in_sight(self, area: Area, side: Side) -> Bool {
  anchor = side.spots.min_by(spot => area.distance_to(spot)) else panic("a labeled trace has spots")
  area.distance_to(anchor) <= max_distance
    and @traces.is_free_between(anchor, area.nearest_to(anchor), side.owner)
}

// Returns where the middle of a label can go, to be just outside the clear box around `anchor`.
fn middles_around(anchor: Spot, size: Spot) -> List<Spot> {
  var middles = List<Spot>()
  for gap in [0.5, 1.0, 2.0] {
    step = (size + clear_box) / 2.0 + vec2(gap, gap)
    for across in [-1.0, 1.0] {
      for slide in [0.0, -0.5, 0.5, -1.0, 1.0] {
        middles.push(anchor + step.times(vec2(slide, across)))
        middles.push(anchor + step.times(vec2(across, slide)))
      }
    }
  }

  middles
}
