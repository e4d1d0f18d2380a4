import ./survey { is_hidden }

test "every slip has a name that's visible, fits, and is known for a slip's" {
  (size, filler) = (each(190..=210), each("x", ".", "é"))
  drawing = "a.{filler.repeat(size / filler.size)}.dxf"
  name = last_of(slip([drawing], each(1, 9999, 10_000)))
  expect is_slip(name) and not is_hidden(name) and name.size <= 255
}

test "no other name is taken for a slip's" {
  digits = List.filled_by(each(0..=5), _ => each("0", "1")).join("")
  name = "a.dxf.slip-{digits}"
  expect is_slip(name) == (digits.to_int() is some(number) and slip(["a.dxf"], number) == [name])
}
