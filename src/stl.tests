import ./testing/samples { cube, file_of, point }

test "a triangle is written in the standard layout" {
  triangle = Triangle {
    a: point(0.0, 0.0, 0.0),
    b: point(2.0, 0.0, 0.0),
    c: point(0.0, -1.0, 0.0),
    attribute: 0x1234,
  }

  bytes = file_of([triangle])
  expect bytes[80..84] == [1, 0, 0, 0] and bytes[132..] == [0x34, 0x12]
  expect bytes[84..132].load_le32s(bits => F64(F32.from_bits(bits)).to_int() else panic("finite"))
    == [0, 0, -1, 0, 0, 0, 2, 0, 0, 0, -1, 0]
}

test "what's written reads back the same" (triangles: List<Triangle>) {
  model = read(file_of(triangles))
  expect model.triangles == triangles and model.length == :matches
}

test "a file that's cut anywhere yields its complete triangles" {
  triangles = cube(0.0, 1.0)
  bytes = file_of(triangles)
  for size in 0..84 { expect read(bytes[..size]) fails :no_header }
  for size in 84..bytes.size {
    model = read(bytes[..size])
    expect model.length == :truncated and model.triangles == triangles[..(size - 84) / 50]
  }
}

fn cube_file(count: u32, extra_bytes: Size) -> List<u8> {
  var bytes = file_of(cube(0.0, 1.0))
  bytes.store_le32(80, count)
  bytes.grow_by(extra_bytes, 'x')
  bytes
}

test "a wrong count is noticed, and loses no triangle" {
  (count, extra_bytes, length) = each(
    (u32.max_value(), 0, Length.truncated),
    (u32(0), 0, Length.count_too_low),
    (u32(11), 0, Length.count_too_low),
    (u32(0), 7, Length.truncated),
    (u32(12), 1, Length.padding(1)),
    (u32(12), 49, Length.padding(49)),
    (u32(12), 51, Length.unread_data(51)),
    (u32(12), 120, Length.unread_data(120)),
  )
  model = read(cube_file(count, extra_bytes))
  expect model.length == length and model.triangles == cube(0.0, 1.0)
}

test "text is refused, but a binary header may begin with solid" {
  expect read("solid cube\n" + "facet normal 0 0 1\n".repeat(9)) fails :text

  var bytes = file_of(cube(0.0, 1.0))
  bytes[..5].copy_from("solid")
  expect read(bytes).triangles.size == 12 and read(bytes[..200]).triangles.size == 2
}
