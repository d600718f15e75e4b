// Trips that several modules' tests share.
import ../trips { Cost, Distance, Family, Riders, Road, RunningCosts, Trip }

pub fn family(name: Str, stop: Str, riders: Riders = 1) -> Family { Family { name, stop, riders } }

pub fn road(from: Str, to: Str, distance: Distance, toll: Cost = 0) -> Road {
  Road { from, to, distance, toll }
}

// Ito drives from Elm, and passes Oak on the way to school. Farm is a long way off that road.
pub fn village() -> Trip {
  Trip {
    driver: "Ito",
    start: "Elm",
    pickup_order: ["Elm", "Farm", "Oak"],
    school: "School",
    running_costs: RunningCosts { per_distance: 0.5 },
    families: [family("Ito", "Elm"), family("Diaz", "Oak"), family("Berg", "Farm")],
    roads: [
      road("Elm", "Farm", 8),
      road("Elm", "Oak", 2),
      road("Elm", "School", 6),
      road("Farm", "Oak", 6),
      road("Farm", "School", 10),
      road("Oak", "School", 4),
    ],
  }
}
