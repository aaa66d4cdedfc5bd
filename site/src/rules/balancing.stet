// Finds a way to balance a round, whenever the greens' choices allow one.
import ./zone { Tally, Zone, is_even }

pub data Choice { zone: Zone, cost: Int }

// The holes so far in each depth, and then on each side.
type Counts = [Int; 6]

// The cheapest way to some counts: which choice the latest green took, and the counts before it.
data Way { cost: Int, pick: Size, from: Counts }

// Which choice each green takes, for the cheapest round that's balanced. Each green's cheapest
// choice comes first, and they all take that if there's no such round.
pub fn picks_from(greens: [List<Choice>]) -> List<Size> {
  var picks = List.filled(greens.size, Size(0))
  if Tally { zones: greens.map(choices => choices[0].zone) }.is_balanced() { return picks }

  // With any more in one third, another would be more than two behind.
  most = (greens.size + 4) / 3
  var stages = List<Map<Counts, Way>>()
  var ways = Map<Counts, Way>()
  ways[[0; 6]] = Way { cost: 0, pick: 0, from: [0; 6] }
  for choices in greens {
    ways = extended(ways, choices, most)
    stages.push(ways)
  }

  balanced = ways.keys().filter(it => is_even(it[..3]) and is_even(it[3..]))
  var counts = balanced.min_by(it => ways[it].cost) else return picks
  for i, stage in reverse stages {
    (picks[i], counts) = (stage[counts].pick, stage[counts].from)
  }

  picks
}

fn extended(ways: Map<Counts, Way>, choices: [Choice], most: Int) -> Map<Counts, Way> {
  var next = Map<Counts, Way>()
  for from, way in ways {
    for pick, choice in choices {
      (depth, side) = (Int(choice.zone.depth), 3 + Int(choice.zone.side))
      if from[depth] >= most or from[side] >= most { continue }

      var counts = from
      counts[depth] += 1
      counts[side] += 1
      cost = way.cost + choice.cost
      if next.get(counts) is some(known) and known.cost <= cost { continue }
      next[counts] = Way { cost, pick, from }
    }
  }

  next
}
