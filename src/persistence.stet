// How far a fracture runs. It's taken to be a flat disc around the point where it was measured.
import ./lengths { Millimeters }

pub type Persistence = endless | disc(diameter: Millimeters)

pub Persistence is Shown {
  fn text(self) -> Text {
    match self {
      :endless => "endless"
      :disc(diameter) => lengths.in_meters(diameter)
    }
  }
}

pub Persistence is FromText {
  misfit = "has to be from 0.1 to 10000 meters, or endless"

  fn read(text: Str) -> Persistence? {
    if text.equals_no_case_ascii("endless") { return :endless }
    meters = try text.to_float()
    if 0.1 <= meters <= 10_000.0 { :disc(lengths.from_meters(meters)) } else { none }
  }
}
