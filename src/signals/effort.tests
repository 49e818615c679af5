import ./drawn
import ./intersection { Intersection }
import ./plan { CycleTooShort, draft }
import ./priority { NoSuchBus, extend }
import ./samples { bus, car, site }

test "whatever the limit, a plan or an extension is the exact one or else is refused" {
  var answered = 0, refused = 0
  for seed in u64(0)..20 {
    tangled = drawn.tangled_site(seed)
    base = draft(tangled)
    extended = extend(base, "m0", 3).plan
    for steps in 0..200_000 by 9973 {
      {
        limited = extend(base, "m0", 3, max_steps: steps).plan
        expect limited.stages() == extended.stages()
        answered += 1
      } catch SearchTooLarge(_) {
        refused += 1
      }

      {
        limited = draft(tangled, max_steps: steps)
        expect limited.stages() == base.stages()
        answered += 1
      } catch SearchTooLarge(_) {
        refused += 1
      }
    }
  }

  expect answered >= 100 and refused >= 100
}

test "only a movement that's green twice takes any steps" {
  movements = [bus("bus", 30), car("side", 900)]
  once = draft(site(90, movements, "bus | side | bus"), max_steps: 0)
  expect extend(once, "bus", 10, max_steps: 0) succeeds

  twice = site(90, movements, "bus | side | bus | side")
  expect draft(twice, max_steps: 0) fails SearchTooLarge {}
  expect extend(draft(twice), "bus", 10, max_steps: 0) fails SearchTooLarge {}
}

test "any other refusal comes first" {
  twice = site(90, [bus("bus", 30), car("side", 900)], "bus | side | bus | side")
  expect draft(Intersection { ..twice, cycle: 47 }, max_steps: 0) fails CycleTooShort { .. }
  expect extend(draft(twice), "tram", 10, max_steps: 0) fails NoSuchBus { .. }
}

test "a search that would hold too many numbers is refused before it starts" {
  sequence = List<Text>.filled(1800, "a | b").join("|")
  widest =
    site(3600, [car("a", 500, minimum: 1), car("b", 500, minimum: 1)], sequence, clearance: 0)
  expect draft(widest) fails SearchTooLarge {}
}
