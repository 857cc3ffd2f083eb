// How a transformer's oil follows its load and the air around it. This is the top-oil model of
// IEC 60076-7, with constants that are typical of a naturally cooled substation transformer.

// The load is a fraction of the rated load, and the temperatures are in °C.
pub data Reading { load: F64, ambient: F64, oil: F64 }

pub Reading is vector

pub fn Reading.times(self, other: Reading) -> Reading {
  Reading { load: @load * other.load, ambient: @ambient * other.ambient, oil: @oil * other.oil }
}

const rated_rise = 52.0  // in °C above the air, at the rated load
const loss_ratio = 6.0   // of the losses that the rated load causes, to those with no load
const oil_exponent = 0.8
const time_constant_seconds = 210.0 * 60.0

// The temperature at which the oil would settle, if the load and the air stayed as they are.
pub fn settled_oil(load: F64, ambient: F64) -> F64 {
  losses = (1.0 + loss_ratio * load * load) / (1.0 + loss_ratio)
  ambient + rated_rise * losses.pow(oil_exponent)
}

// The oil's temperature after `seconds` at this load and air temperature.
pub fn oil_after(seconds: F64, oil: F64, load: F64, ambient: F64) -> F64 {
  settled = settled_oil(load, ambient)
  settled + (oil - settled) * (-seconds / time_constant_seconds).exp()
}

test "at the rated load, the oil settles 52 °C above the air" {
  expect settled_oil(load: 1.0, ambient: 20.0).is_near(72.0, 1e-9)
}

test "the oil covers 63% of a change in one time constant" {
  expect oil_after(12_600.0, oil: 62.0, load: 1.0, ambient: 20.0).is_near(68.321, 0.001)
}
