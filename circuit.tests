// Circuits for other tests to use.

// A line that draws 100 W, surges to 250 W, and needs 1,000 Wh.
pub fn lit(kind: Kind, dark_seconds: Int = 0) -> Circuit {
  load = Load { watts: 100, watt_hours: 1000 }
  Circuit { kind, state: :on, dark_seconds, load, surge_watts: 250 }
}

pub fn dark(kind: Kind, dark_seconds: Int = 0, state: State = :ready) -> Circuit {
  Circuit { ..lit(kind, dark_seconds), state }
}

pub fn just_back(dark_seconds: Int) -> Circuit {
  Circuit { ..lit(:ordinary, dark_seconds), is_just_back: true }
}
