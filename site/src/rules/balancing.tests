import ./zone { Depth, Side }

type Choices = List<(Zone, u8)> where 1 <= it.size <= 3

// The cost of the cheapest balanced round, from trying every one.
fn plain_cheapest(greens: [List<Choice>], taken: [Choice]) -> Int? {
  if taken.size == greens.size {
    is_balanced = Tally { zones: taken.map(it => it.zone) }.is_balanced()
    return if is_balanced { taken.sum(it => it.cost) } else { none }
  }

  greens[taken.size].filter_map(choice => plain_cheapest(greens, taken + [choice])).min()
}

test "a round is balanced if it can be, and as cheaply as it can be" (
  drawn: [Choices; 7],
  unused: u8,
) {
  greens = drawn[Int(unused % 4)..].map(choices => {
    choices.map(((zone, cost)) => Choice { zone, cost }).sorted_by(it => it.cost)
  })

  picks = picks_from(greens)
  taken = List.filled_by(greens.size, i => greens[i][picks[i]])
  match plain_cheapest(greens, []) {
    some(cost) => expect Tally { zones: taken.map(it => it.zone) }.is_balanced()
      and taken.sum(it => it.cost) == cost
    none => expect picks.all(pick => pick == 0)
  }
}

test "thirty-six greens that would all rather be at the front left are balanced" {
  set_time_limit(120s)
  zones = Depth.all.flat_map(depth => Side.all.map(side => Zone { depth, side }))
  choices = List.filled_by(9, i => Choice { zone: zones[i], cost: i })
  picks = picks_from(List.filled(36, choices))
  expect Tally { zones: picks.map(pick => zones[pick]) }.is_balanced()
}
