fn offsets(shape: Shape, size: Amount, length: Length) -> List<Degrees> {
  fault = Fault { shape, size, onset: 10, end: 10 + length }
  List.filled_by(length, step => fault.offset(10 + step))
}

test "each shape, sample by sample" {
  expect offsets(:step, 2, 4) == [2, 2, 2, 2]
  expect offsets(:ramp, 2, 4) == [0.5, 1, 1.5, 2]
  expect offsets(:spike, 2, 4) == [2, 1.5, 1, 0.5]
  expect offsets(:ramp, -1, 3) == [-0.333, -0.667, -1]
}

test "an offset that's halfway between two thousandths goes to the even one" {
  expect offsets(:ramp, 0.002, 4) == [0, 0.001, 0.002, 0.002]
  expect offsets(:spike, -0.002, 4) == [-0.002, -0.002, -0.001, 0]
}

test "a fault of one sample has its full size" { expect offsets(each(Shape.all), 3, 1) == [3] }

test "a fault is read with or without a length" {
  expect Request.read("step:2@600+120")
    == Request { shape: :step, size: 2, onset: 600, length: 120 }
  expect Request.read("ramp:-0.25@0")
    == Request { shape: :ramp, size: -0.25, onset: 0, length: none }
}

test "a fault reads back as it's printed" (request: Request) {
  expect Request.read("{request}") == request
}

test "a mistyped fault is refused" {
  text = each(
    "",
    "step",
    "step:2",
    "step:2@",
    "step:@5",
    "wave:2@5",
    "step:nan@5",
    "step:0.0001@5",
    "step:1000001@5",
    "step:2@-5",
    "step:2@1.5",
    "step:2@5+",
    "step:2@5+0",
    "step:2@5+1+1",
    "step:2@99999999999999999999",
  )
  expect Request.read(text) is none
}

test "a fault has to fit in the trace" {
  request = Request { shape: :step, size: 1, onset: 8, length: 2 }
  expect request.place(10)?.end == 10
  expect request.place(9) is none
  expect Request { ..request, length: none }.place(9)?.end == 9
  expect Request { ..request, length: none }.place(8) is none
}
