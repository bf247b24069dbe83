// What the daemon says about the village: its equipment once, and its meters at each step.

pub type Watts = u32
pub type WattHours = u32

// What a line feeds. A `flexible` load, such as a grain mill, can wait for spare power. An
// `ordinary` line feeds a neighborhood, and an `essential` one a clinic or a water pump.
pub table Kind | importance: Int {
  flexible     | 0
  ordinary     | 1
  essential    | 2
}
