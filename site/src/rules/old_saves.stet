// A course as it was saved while each hole had its own printed paces.
import json { Json }
import ./geometry { Point }
import ./green { Area, Green, Hole, Origin }
import ./ground { Ground }
import ./paces { Paces, Place }
import ./plan { Course, Printouts, max_greens }
import ./policy { Day, Policy }
import ./tournament { Tournament }

pub data CourseV1 {
  name: Text,
  greens: GreensV1,
  policy: Policy = Policy {},
  seed: u16 = 0,
  tournaments: List<Tournament> = [],
}

pub CourseV1 is Json

pub type GreensV1 = List<GreenV1> where 1 <= it.size <= max_greens

pub data GreenV1 {
  name: Text = "",
  ground: Frozen<Ground>,
  exit: Point,
  areas: List<Area> = [],
  holes: HolesV1 = [],
}

pub GreenV1 is Json

pub type HolesV1 = List<HoleV1> where it.size <= 1000

pub data HoleV1 {
  day: Day,
  place: Place,
  origin: Origin,
  shifted_from: Point? = none,
  printed_paces: Paces? = none,
} where origin != :printed or printed_paces is not none

pub fn CourseV1.upgraded(self) -> Course {
  var printouts: Printouts = Map()
  for green in @greens {
    for hole in green.holes {
      if hole.printed_paces is not none and not printouts.has(hole.day) {
        printouts[hole.day] = @greens.map(it => it.printed_paces_on(hole.day))
      }
    }
  }

  greens = @greens.map(green => green.upgraded())
  Course { name: @name, greens, policy: @policy, seed: @seed, tournaments: @tournaments, printouts }
}

fn GreenV1.printed_paces_on(self, day: Day) -> Paces? {
  @holes.first_where(hole => hole.day == day)?.printed_paces
}

fn GreenV1.upgraded(self) -> Green {
  holes = @holes.map(it => Hole {
    day: it.day,
    place: it.place,
    origin: it.origin,
    shifted_from: it.shifted_from,
  })

  Green { name: @name, ground: @ground, exit: @exit, areas: @areas, holes }
}
