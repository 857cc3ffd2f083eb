// The faults that can be injected, and how they're written on the command line.
import ./degrees { Amount, Degrees }

pub type Shape =
  | step   // at its full size throughout
  | ramp   // grows evenly, to its full size on its last sample
  | spike  // at its full size on its first sample, and then fades evenly

// A fault lasts from the sample `onset` up to the sample `end`, which isn't part of it.
pub data Fault { shape: Shape, size: Amount, onset: Size, end: Size } where onset < end

pub fn Fault.is_under_way(self, at: Int) -> Bool { @onset <= at < @end }

// Whether `value` is `part / whole` of `size`, to the nearest thousandth of a degree.
spec fn is_share_of(value: Degrees, size: Degrees, part: Int, whole: Int) -> Bool {
  -whole <= 2 * (value.units * whole - size.units * part) <= whole
}

// How much the fault adds to the oil reading of one of its samples.
pub fn Fault.offset(self, at: Int) -> Degrees {
  require @is_under_way(at)
  claim never panics
  claim match @shape {
    :step => result == @size
    :ramp => is_share_of(result, @size, at + 1 - @onset, @end - @onset)
    :spike => is_share_of(result, @size, @end - at, @end - @onset)
  }

  // A fault never goes past its size or the other way, and it does reach its size.
  claim min(@size.units, 0) <= result.units <= max(@size.units, 0)
  claim if @shape is :ramp and at == @end - 1 { result == @size }
  claim if @shape is :spike and at == @onset { result == @size }

  length = @end - @onset
  share = match @shape {
    :step => length
    :ramp => at - @onset + 1
    :spike => @end - at
  }

  size: Degrees = @size
  size.mul_div(share, length, :half_even) else panic("a share is no larger than the whole")
}

// A fault as the user asked for it. With no length, it lasts for the rest of the day.
pub data Request { shape: Shape, size: Amount, onset: Size, length: Length? }

pub type Length = Size where it >= 1

pub Request is Shown {
  fn text(self) -> Text {
    suffix = if @length is some(length) { "+{length}" } else { "" }
    "{@shape.name}:{degrees.short_text(@size)}@{@onset}{suffix}"
  }
}

pub Request is FromText {
  misfit = "must be like step:2@600+120: step, ramp or spike, a size within a million °C (to 3 places), the first sample, and perhaps a length of 1 or more"

  fn read(text: Str) -> Request? {
    (shape, some(rest)) = text.cut(':') else return none
    (size, some(timing)) = rest.cut('@') else return none
    (onset, length) = timing.cut('+')
    Request {
      shape: try Shape.from_name(shape),
      size: try Amount.of(try Degrees.read(size)),
      onset: try Size.of(try onset.parse_digits(10)),
      length: if length is some(digits) {
        try Length.of(try digits.parse_digits(10))
      } else {
        none
      },
    }
  }
}

pub spec fn Request.fits(self, sample_count: Int) -> Bool {
  @onset + (@length else 1) <= sample_count
}

// Whether the fault is just what was asked for, in a trace of this many samples.
pub spec fn Request.is_met_by(self, fault: Fault, sample_count: Int) -> Bool {
  fault.shape == @shape
    and fault.size == @size
    and fault.onset == @onset
    and fault.end == if @length is some(length) { @onset + length } else { sample_count }
}

// Returns none unless the whole fault fits in a trace of this many samples.
pub fn Request.place(self, sample_count: Size) -> Fault? {
  claim (result is not none) == @fits(sample_count)
  claim if result is some(fault) { @is_met_by(fault, sample_count) }

  end = if @length is some(length) { @onset + length } else { sample_count }
  if @onset >= end or end > sample_count { return none }
  Fault { shape: @shape, size: @size, onset: @onset, end }
}
