import ./coverage { Coverage }
import ./helpers { camera_of, job_named_in }
import ./model { Rig, Tie }
import ./plan
import ./rigs

// One reason of a refusal. `keeps_shut` is set if it says that `to` doesn't open in place.
data Reason { verb: Text, from: Int, to: Int, keeps_shut: Bool }

fn Reason.read(text: Str) -> Reason {
  ["", from, verb, to, rest, ..] = text.split('"').list() else panic("no two names in {text}")
  keeps_shut = text.ends_with(`", which isn't marked "opens in place"`)
  expect keeps_shut or rest.is_empty()
  Reason { verb: verb.trim(), from: thing_named(from), to: thing_named(to), keeps_shut }
}

fn thing_named(name: Str) -> Int { name.trim_prefix("t").to_int() else panic("no thing {name}") }

// It's a line of the notes, or says which assembly screws are directly in.
fn Reason.is_true(self, rig: Rig) -> Bool {
  if @verb != "is in" {
    return rig.ties.has(Tie { verb: @verb, from: @from, to: @to })
  }

  rig.things[@from].parent == @to and not (@keeps_shut and rig.things[@to].opens_in_place)
}

// Each reason picks up where the one before it left off, and the last leads back to the start.
// They lead from a thing to what's in its way, and into or out of assemblies.
fn is_a_loop(reasons: [Reason], start: Int) -> Bool {
  var thing = start
  for reason in reasons {
    if reason.verb == "is in" and thing == reason.from {
      thing = reason.to
    } else if thing == reason.to and not reason.keeps_shut {
      thing = reason.from
    } else {
      return false
    }
  }

  thing == start
}

test "a repairer can follow a random refusal all the way around its loop" {
  set_time_limit(120s)
  var seen = Coverage()
  for seed, one_named in rigs.assorted(4000) {
    rig = if seed % 3 == 0 { rigs.with_more_named(one_named, seed, 8) } else { one_named }
    parsed = camera_of(rig.notes())
    _ = plan.make(parsed, job_named_in(parsed, rig)) catch deadlock {
      message = deadlock.explain(parsed).trim_prefix("these are in each other's way: ")
      reasons = message.split_text("; ").map(text => Reason.read(text))
      expect reasons.all(reason => reason.is_true(rig))
      expect is_a_loop(reasons, reasons[0].from) or is_a_loop(reasons, reasons[0].to)

      // The loops that cross two levels at once.
      for at in 1..reasons.size {
        (before, reason) = (reasons[at - 1], reasons[at])
        if before.verb == "is in" and reason.verb == "is in" and not before.keeps_shut {
          way = if reason.to == before.from { "two levels in" } else { "two levels out" }
          seen.add(if reason.keeps_shut { "{way}, to one that stays shut" } else { way })
        }
      }

      continue
    }
  }

  seen.expect_just(
    ["two levels in", "two levels out", "two levels out, to one that stays shut"],
    at_least: 10,
  )
}
