camera Box camera

part front plate
  side front
  covers shutter blades
screws plate screws
  count 4
  side left
  holds front plate
  note M2 × 4, brass.

part shutter blades
  side front
  note Never oil them.
part wind key
  side right
