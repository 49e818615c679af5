// Works out who would pay for a longer bus green.

import ./effort { SearchTooLarge, step_limit }
import ./intersection { PositiveSeconds }
import ./plan { Plan, is_safe_change }
import ./runs

// A movement's seconds of green in each cycle, without the extension and with it.
pub data Change { movement: Size, before: Int, after: Int }

pub spec fn Change.is_between(self, base: Plan, extended: Plan) -> Bool {
  @movement < base.site.movements.size
    and @movement < extended.site.movements.size
    and @before == base.total_green(@movement)
    and @after == extended.total_green(@movement)
}

// The movements come in the intersection's order, and none comes twice.
pub spec fn is_in_order(changes: [Change]) -> Bool {
  every later in 0..changes.size {
    every earlier in 0..later { changes[earlier].movement < changes[later].movement }
  }
}

pub data Extension {
  asked: Int,
  bus: Change,
  payers: List<Change>,
  gainers: List<Change>,  // the other movements whose green grows along with the bus's
  plan: Plan,             // the timings with the extension
}

pub data NoSuchBus { name: Text }

pub NoSuchBus is Shown {
  fn text(self) -> Text { "there is no bus movement named \"{@name}\"" }
}

// Lengthens a bus's green within the same cycle, by `seconds` or by as much as there's room for.
// Of the movements that could pay, the least loaded do. Where movements are green more than once a
// cycle, the bus may gain more than `seconds`, if the exact amount is impossible or would cost
// more. Those also take a search, which gives up after `max_steps`.
pub fn extend(
  base: Plan,
  bus_name: Str,
  seconds: PositiveSeconds,
  max_steps: Size = step_limit,
) -> Extension fails NoSuchBus | SearchTooLarge {
  claim terminates
  claim (fails NoSuchBus)
    == not base.site.movements.any(each => each is :bus(_) and each.name() == bus_name)
  claim if fails SearchTooLarge(_) { runs.has_split_green(base.site) }

  // It's a Plan for the same intersection, so it keeps the cycle, conflicts, minimums, intergreens
  // and maximums.
  claim if succeeds { result.plan.site == base.site }

  // Nobody is left in the road when a crossing's green ends.
  claim if succeeds {
    every at, movement in base.site.movements {
      if movement is :pedestrian(crossing) {
        every green in result.plan.greens(at) { crossing.is_crossed_in(green.seconds) }
      }
    }
  }

  // Nor is anything cut short as the controller changes to the extension, or back.
  claim if succeeds {
    is_safe_change(base.site, base.stages(), result.plan.stages())
  }

  claim if succeeds {
    is_safe_change(base.site, result.plan.stages(), base.stages())
  }

  claim if succeeds {
    result.asked == seconds
      and result.bus.is_between(base, result.plan)
      and base.site.movements[result.bus.movement] is :bus(traffic)
      and traffic.name == bus_name
  }

  // The payers are just those who lose green, and the gainers are all the others who gain some.
  claim if succeeds {
    every movement in 0..base.site.movements.size {
      result.payers.any(payer => payer.movement == movement)
        == (result.plan.total_green(movement) < base.total_green(movement))
    }
  }

  claim if succeeds {
    every movement in 0..base.site.movements.size {
      result.gainers.any(gainer => gainer.movement == movement)
        == (result.plan.total_green(movement) > base.total_green(movement)
          and movement != result.bus.movement)
    }
  }

  claim if succeeds {
    every payer in result.payers { payer.is_between(base, result.plan) }
  }

  claim if succeeds {
    every gainer in result.gainers { gainer.is_between(base, result.plan) }
  }

  claim if succeeds { is_in_order(result.payers) and is_in_order(result.gainers) }

  bus = base.site.movements.find_where(each => each is :bus(_) and each.name() == bus_name)
    else fail NoSuchBus { name: bus_name }
  plan = base.with_priority(bus, seconds, max_steps)
  changes = List.filled_by(base.site.movements.size, movement => Change {
    movement,
    before: base.total_green(movement),
    after: plan.total_green(movement),
  })

  Extension {
    asked: seconds,
    bus: changes[bus],
    payers: changes.filter(change => change.after < change.before),
    gainers: changes.filter(change => change.after > change.before and change.movement != bus),
    plan,
  }
}
