# A made-up fixed-lens rangefinder. Don't take a real camera apart by these notes.
camera Kestrel 35 rangefinder

# The top

screw wind lever screw
  holds wind lever
  note Left-hand thread.
part wind lever
  side top
  covers wave washer, top cover
small wave washer
  side top
  covers top cover
  note Domed side up.
part rewind knob
  side top
  covers top cover
screws eyepiece screws
  count 2
  side back
  holds top cover
  note M1.7 × 3, chrome.
part top cover
  side top
  covers rangefinder, rangefinder screws, meter, meter screws
  note The flash wire is short, so lift it gently.

assembly rangefinder
  side top
  covers coupling arm screw
screws rangefinder screws
  count 3
  holds rangefinder
  note M2 × 4, black.
part beam splitter
  in rangefinder
part mirror
  in rangefinder
part frame mask
  in rangefinder
screw mirror screw
  holds mirror
screw coupling arm screw
  side top
  holds lens board
  note Shouldered.

assembly meter
  side top
screws meter screws
  count 2
  holds meter
part galvanometer
  in meter
part light cell
  in meter

# The bottom

screws base screws
  count 2
  holds base plate
  note M1.7 × 4, chrome.
part base plate
  side bottom
  covers cocking rack clip, battery holder
small cocking rack clip
  side bottom
  holds cocking rack
part cocking rack
  side bottom
  covers lens board
  note Mark the meshing tooth first.
part battery holder
  side bottom

# The back

assembly film door
  side back
  covers light baffle, baffle screws
part pressure plate
  in film door
part door latch
  in film door
screws baffle screws
  count 2
  holds light baffle
  note M1.4 × 2, black.
part light baffle
  side back
  covers lens board

# The front

part leatherette
  side front
  covers board screws
  note Soften the glue with alcohol.
screws board screws
  count 4
  holds lens board
  note M2 × 5, brass.
assembly lens board
  side front

small shutter retaining ring
  in lens board
  side back
  holds shutter
part focus helicoid
  in lens board
assembly shutter
  in lens board

assembly front lens group
  in shutter
  covers speed ring screws
part name ring
  in front lens group
part front element
  in front lens group
part second element
  in front lens group
screws speed ring screws
  count 3
  holds speed ring
  note M1.2 × 2.
part speed ring
  in shutter
  covers detent ball, shutter blades, escapement
small detent ball
  in shutter
  covers shutter blades
  note It rolls away.
screws escapement screws
  count 2
  holds escapement
part escapement
  in shutter
part shutter blades
  in shutter
  note Clean with naphtha, and never oil.
part aperture blades
  in shutter
  side back
