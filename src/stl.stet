// Reads and writes binary STL: an 80-byte header, a 32-bit count, and 50 bytes for each triangle.
// Those hold a normal, three corners and a 16-bit attribute. All numbers are little-endian.
import ./geometry/triangles { Point, Triangle }

const header_size = 80
const records_start = 84
const record_size = 50

pub type Header = List<u8> where it.size == header_size

// How the file's length compares with its count. The numbers are of bytes that were ignored.
pub type Length =
  | matches
  | truncated
  | count_too_low
  | padding(Int)      // too few for a triangle, or all zeros
  | unread_data(Int)  // any others, which may be a part of the model

pub fn Length.may_lose_triangles(self) -> Bool { self is :truncated | :unread_data(_) }

pub data Model { header: Header, count: u32, length: Length, triangles: List<Triangle> }

pub table Unreadable | message: LogLine {
  no_header          | "the file is truncated before its first triangle, or isn't binary STL"
  text               | "the file is text, not binary STL: export the model again as binary"
}

// It's shorter than its count says, or it has no count yet and ends partway through a triangle.
pub spec fn is_truncated(bytes: [u8]) -> Bool {
  count = bytes.le32(80) else return true
  bytes.size < 84 + 50 * Int(count) or (count == 0 and (bytes.size - 84) % 50 != 0)
}

// What follows that many triangles is enough to hold another, and isn't all zeros.
pub spec fn has_more_after(bytes: [u8], triangle_count: Int) -> Bool {
  end = 84 + 50 * triangle_count
  end + 50 <= bytes.size and any at, byte in bytes { at >= end and byte != 0 }
}

pub fn read(bytes: [u8]) -> Model {
  // Only a file that has no whole header, or that could be text, is refused.
  claim if bytes.size >= 84 and bytes.has(0) { succeeds }

  // A truncated file is reported as such, with all of its complete triangles. A file of the right
  // length is read whole.
  claim if succeeds and is_truncated(bytes) {
    result.length is :truncated and result.triangles.size == (bytes.size - 84) / 50
  }

  claim if succeeds and bytes.size == 84 + 50 * Int(bytes.load_le32(80)) {
    result.length is :matches and result.triangles.size == bytes.load_le32(80)
  }

  // Part of the model may be missing only if the file is truncated, or has more than was read.
  claim if succeeds {
    result.length.may_lose_triangles()
      == (is_truncated(bytes) or has_more_after(bytes, result.triangles.size))
  }

  claim if succeeds { bytes.size >= 84 and result.header == bytes[..80] }
  claim if succeeds {
    every i, triangle in result.triangles { is_stored_at(bytes, 84 + 50 * i, triangle) }
  }

  if bytes.size < records_start { fail Unreadable.no_header }
  count = bytes.load_le32(header_size)
  length = compare_length(count, bytes[records_start..])

  // Many binary headers begin with "solid", as text STL does, so that word tells us nothing. But
  // text has no zero byte, and any count below 16 million has one.
  if length is not :matches and not bytes.has(0) { fail Unreadable.text }

  is_count_trusted = length is :padding(_) | :unread_data(_)
  records = if is_count_trusted { Int(count) } else { (bytes.size - records_start) / record_size }
  triangles = List.filled_by(records, i => read_triangle(bytes, records_start + record_size * i))
  Model { header: copy bytes[..header_size], count, length, triangles }
}

fn compare_length(count: u32, body: [u8]) -> Length {
  extra = body.size - record_size * Int(count)
  if extra == 0 { return :matches }
  if extra < 0 { return :truncated }
  if extra % record_size == 0 { return :count_too_low }

  // An exporter that fills in the count last leaves it at 0 if it's interrupted.
  if count == 0 { return :truncated }

  is_padding = extra < record_size or body[body.size - extra..].all(byte => byte == 0)
  if is_padding { :padding(extra) } else { :unread_data(extra) }
}

// The stored normal is skipped, since it's often wrong and the order of the corners says the same.
fn read_triangle(bytes: [u8], at: Size) -> Triangle {
  Triangle {
    a: read_point(bytes, at + 12),
    b: read_point(bytes, at + 24),
    c: read_point(bytes, at + 36),
    attribute: bytes.load_le16(at + 48),
  }
}

fn read_point(bytes: [u8], at: Int) -> Point {
  Point { x: bytes.load_le32(at), y: bytes.load_le32(at + 4), z: bytes.load_le32(at + 8) }
}

pub fn write(header: Header, triangles: [Triangle]) -> List<u8> {
  // The file has the right count and length, and holds exactly these triangles.
  claim result.size == 84 + 50 * triangles.size and result.load_le32(80) == triangles.size
  claim every i, triangle in triangles { is_stored_at(result, 84 + 50 * i, triangle) }
  claim result[..80] == header

  var bytes: List<u8> = copy header
  bytes.put_le32(u32(triangles.size))
  for triangle in triangles { bytes.extend(record(triangle)) }
  bytes
}

fn record(triangle: Triangle) -> [u8; record_size] {
  claim is_stored_at(result, 0, triangle)

  var bytes = [u8(0); record_size]
  write_point(edit bytes, 0, Point.near(triangle.normal()))
  write_point(edit bytes, 12, triangle.a)
  write_point(edit bytes, 24, triangle.b)
  write_point(edit bytes, 36, triangle.c)
  bytes.store_le16(48, triangle.attribute)
  bytes
}

fn write_point(edit bytes: [u8], at: Size, point: Point) {
  bytes.store_le32(at, point.x)
  bytes.store_le32(at + 4, point.y)
  bytes.store_le32(at + 8, point.z)
}

spec fn is_stored_at(bytes: [u8], at: Int, triangle: Triangle) -> Bool {
  0 <= at
    and at + 50 <= bytes.size
    and is_point_at(bytes, at + 12, triangle.a)
    and is_point_at(bytes, at + 24, triangle.b)
    and is_point_at(bytes, at + 36, triangle.c)
    and bytes.le16(at + 48) == triangle.attribute
}

spec fn is_point_at(bytes: [u8], at: Int, point: Point) -> Bool {
  bytes.le32(at) == point.x and bytes.le32(at + 4) == point.y and bytes.le32(at + 8) == point.z
}
