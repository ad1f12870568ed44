import ./helpers { camera_of, id_of, ids_of, reach }

test "small things fill the tray in order, and come back in reverse" {
  parsed = camera_of("""
    part goal; side top
    part lid; side top; covers goal, shim
    screws pins; count 3; holds lid
    small shim; side top; covers goal
    screw spare; holds goal
    """)
  plan = make(parsed, reach(parsed, "goal"))
  pins = Step { item: id_of(parsed, "pins"), compartment: 1 }
  lid = Step { item: id_of(parsed, "lid"), compartment: none }
  shim = Step { item: id_of(parsed, "shim"), compartment: 2 }

  expect plan.steps == [pins, lid, shim] and plan.reassembly == [shim, lid, pins]
  expect plan.tray == ids_of(parsed, "pins, shim")
}

test "a screw that holds two parts comes out once" {
  parsed = camera_of("""
    part goal; side top
    part a; side top; covers goal
    part b; side top; covers goal
    screw shared; holds a, b, a
    """)
  plan = make(parsed, reach(parsed, "goal"))
  expect plan.tray == ids_of(parsed, "shared")
  expect plan.reassembly.map(step => step.item) == ids_of(parsed, "b, a, shared")
}

test "screws inside an assembly that stays whole aren't in the tray" {
  parsed = camera_of("""
    part goal; side top
    assembly meter; side top; covers goal
    part coil; in meter
    screw coil screw; holds coil
    """)
  expect make(parsed, reach(parsed, "goal")).tray.is_empty()
}
