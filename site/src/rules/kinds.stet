// The kinds of appliance that a volunteer can start from. The watts are typical of what each draws
// on average while it's on, which for anything with a thermostat is well below its label.
import ./household { Appliance, Count, Hours, Watts }

pub table Kind    | label: Str          | watts: Watts | count: Count | hours: Hours | is_cooling: Bool {
  air_conditioner | "Air conditioner"   | 1200         | 1            | 6            | true
  cooler          | "Desert cooler"     | 200          | 1            | 10           | true
  fan             | "Ceiling fans"      | 70           | 3            | 10           | false
  fridge          | "Fridge"            | 70           | 1            | 24           | false
  lights          | "Lights"            | 10           | 8            | 6            | false
  television      | "Television"        | 90           | 1            | 4            | false
  pump            | "Water pump"        | 750          | 1            | 1            | false
  washer          | "Washing machine"   | 500          | 1            | 0.5          | false
  iron            | "Iron"              | 1000         | 1            | 0.25         | false
  geyser          | "Geyser"            | 2000         | 1            | 0.5          | false
  heater          | "Room heater"       | 1500         | 1            | 3            | false
  cooktop         | "Induction cooktop" | 1400         | 1            | 1            | false
  computer        | "Computer"          | 60           | 1            | 6            | false
  other           | "Something else"    | 100          | 1            | 1            | false
}

pub fn Kind.typical(self, id: Int) -> Appliance {
  Appliance {
    id,
    kind: self,
    name: @label,
    watts: @watts,
    count: @count,
    hours: @hours,
    is_cooling: @is_cooling,
  }
}
