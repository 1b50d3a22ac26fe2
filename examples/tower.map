# A tall building's instruments.
rate 50
slots 8

sensor sway_x i16
sensor sway_y i16
sensor roof_pressure u32
sensor gust_pressure i16
sensor core_strain i32
sensor temp_north i16
sensor temp_south i16

# For calm weather.
map 1 turns 4
  sway_x 0 4            # Fast: twice in every frame.
  sway_y 1 5
  roof_pressure 2+3     # Split: the high half in slot 2, and the low half in slot 3.
  temp_north 7@0        # Slow: these three take turns in slot 7.
  temp_south 7@1
  core_strain 7@2+7@3   # Split across two frames.

# For a storm: more sway, and the gusts, in place of the temperatures.
map 2 turns 4
  sway_x 0 2 4 6
  sway_y 1 5
  gust_pressure 3
  roof_pressure 7@0+7@1
  core_strain 7@2+7@3
