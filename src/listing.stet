// Shows a slot map's action tables, so that its author can check them.
import ./actions { Action }
import ./slot_map { Sensor, SlotMap }

// Passes `add` a CSV row for each word that carries something.
pub fn write<E>(slot_map: SlotMap, add: fn([u8]) fails E) {
  slots = slot_map.timing.slots
  add("map,turn,slot,action,sensor\n")
  for id, table in slot_map.tables {
    for position, action in table.actions {
      description = describe(action, slot_map.sensors) else continue
      add("{id},{position / slots},{position % slots},{description}\n")
    }
  }
}

fn describe(action: Action, sensors: [Sensor]) -> Text? {
  match action {
    :skip => none
    :whole(sensor) => "whole,{sensors[sensor].name}"
    :high(sensor) => "high,{sensors[sensor].name}"
    :low(sensor, _) => "low,{sensors[sensor].name}"
  }
}
