import ./coverage { Coverage }
import ./helpers { camera_of, id_of, job_of, moves_of, plan_for }
import ./plan
import ./rigs

// Says what a job does with the screw named "grub".
fn fate(text: Str, to_reach: Str, to_take: Str = "") -> Text {
  parsed = camera_of(text)
  made = plan.make(parsed, job_of(parsed, to_reach, to_take))
  step = made.steps.first_where(each => each.item == id_of(parsed, "grub")) else return "untouched"
  expect made.tray.has(step.item) != step.is_loosened
  if step.is_loosened { "loosened" } else { "in the tray" }
}

const dial = "part dial; side top; screw grub; holds dial; loosens in place"

test "a screw comes right out if she asks to take it off, but not if she only reaches it" {
  expect fate(dial, "dial, grub") == "untouched"
  expect fate(dial, each("", "grub"), to_take: "dial") == "loosened"
  expect fate(dial, "", to_take: each("grub", "dial, grub")) == "in the tray"
}

test "a screw comes right out if the job needs what it covers" {
  text = "{dial}; covers pin; part pin; side top; covers cam; part cam; side top"
  expect fate(text, "", to_take: "dial") == "loosened"
  expect fate(text, each("pin", "cam"), to_take: each("", "dial")) == "in the tray"
  expect fate("{dial}; covers dial", "", to_take: "dial") == "in the tray"
}

test "a screw covers all that's in an assembly, and keeps it in by covering any of it" {
  meter = "assembly meter; side top; opens in place; part coil; in meter"
  expect fate("{dial}; covers meter; {meter}", "coil", to_take: "dial") == "in the tray"
  expect fate("{dial}; covers coil; {meter}", "", to_take: "dial, meter") == "in the tray"
}

test "a screw stays in if its assembly takes it out of the way in time" {
  text = """
    part curtain; side front
    part ring; in lens
    screw grub; holds ring; covers curtain; loosens in place
    assembly lens; side front
    """
  expect fate(text, "curtain", to_take: "ring") == "loosened"
  expect fate("{text}; opens in place; covers curtain", "curtain", to_take: "ring") == "loosened"
  expect fate("{text}; opens in place", "curtain", to_take: "ring") == "in the tray"
}

test "a screw comes out if it covers what holds its own assembly" {
  text = """
    assembly lens; side front; opens in place
    part ring; in lens
    screw grub; holds ring; covers pin; loosens in place
    screw pin; holds lens; loosens in place
    """
  expect fate(text, "", to_take: "ring, lens") == "in the tray"
}

test "marking screws moves no step or stop, and loosens just those that the model can leave in" {
  set_time_limit(120s)
  var seen = Coverage()
  for seed in 0..6000 {
    named = rigs.with_more_named(
      if seed % 10 == 0 { rigs.large(seed) } else { rigs.small(seed) },
      seed,
      3,
    )
    unmarked = rigs.with_screws_in_the_way(named, seed)
    before = plan_for(unmarked) else continue
    rig = rigs.with_grub_screws(unmarked, seed)
    after = plan_for(rig) else panic("it could be done unmarked")
    order = after.order
    expect order == before.order and after.stops == before.stops

    loosened = rig.loosened_in(moves_of(order, after.stops))
    for step in after.steps {
      expect step.is_loosened == loosened.has(step.item)
      covers_a_step = rig.tied_to(step.item, "covers").any(thing => order.has(Id(thing)))
      if rig.things[step.item].loosens_in_place {
        action = if step.is_loosened { "loosened" } else { "taken out" }
        seen.add("{action}, and covers {if covers_a_step { "a step" } else { "no step" }}")
      }
    }
  }

  kinds: List<Text> = [
    "loosened, and covers no step",
    "loosened, and covers a step",
    "taken out, and covers no step",
    "taken out, and covers a step",
  ]
  seen.expect_just(kinds, at_least: 10)
}
