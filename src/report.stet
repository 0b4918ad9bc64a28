// Words the report.
import printf
import ./geometry/triangles { Point, Vector }
import ./holes/holes { Hole }
import ./trim/scraps { Scrap }
import ./inspection { Edge, Uses }
import ./mend { Mended, SurfaceSummary }
import ./stl

// The verdict comes last, where it's still on the screen after a long list.
pub fn lines(
  model: stl.Model,
  mended: Mended,
  wants_trim: Bool = false,
  held_as: Text? = none,
) -> List<Text> {
  // It ends with "Ready to print." exactly when the model is printable, and all of it was read.
  claim result.last() is some(last)
    and last.ends_with("Ready to print.")
      == (mended.is_printable() and not model.length.may_lose_triangles())

  // A truncated file is reported as such, in the first line.
  claim if model.length is :truncated { result[0].contains("The file is truncated") }

  // Each bad edge has its line, and so does each surface.
  claim every edge, uses in mended.bad_edges { result.has(indented(describe_edge(edge, uses))) }
  claim every surface in mended.surfaces { result.has(indented(describe_surface(surface))) }

  // So does each scrap, and the triangles of inner walls are counted.
  claim every scrap in mended.trimmed.scraps { result.has(indented(describe_scrap(scrap))) }
  claim mended.trimmed.inner_walls.is_empty()
    or result.has(describe_dropped(mended.trimmed.inner_walls.size, "of inner walls"))

  // A held model's place comes just before the verdict.
  claim if held_as is some(name) { result[result.size - 2] == describe_held(name) }

  var all: List<Text> = [describe_input(model)]
  if wants_trim and model.length.may_lose_triangles() {
    all.push("Trimmed nothing, since part of the model may be missing.")
  }

  all += describe_repairs(mended)
  all += section("Scraps:", mended.trimmed.scraps.map(describe_scrap))
  all += section("Holes:", mended.holes.map(describe_hole))
  all += section("Surfaces:", mended.surfaces.map(describe_surface))
  all += section("Edges that prevent printing:", mended.bad_edges.map(describe_edge))
  if held_as is some(name) { all.push(describe_held(name)) }
  all.push("Wrote {triangle_count(mended.triangles.size)}. {verdict(model, mended)}")
  all
}

fn describe_input(model: stl.Model) -> Text {
  found = triangle_count(model.triangles.size)
  count = Int(model.count).with_commas()
  match model.length {
    :matches => "Read {found}."
    :truncated => "Read {found}. The file is truncated: its count says {count}."
    :count_too_low => "Read {found}, though the file's count says {count}."
    :padding(size) | :unread_data(size) =>
      "Read {found}, and ignored {size.with_noun("byte", "bytes")} more."
  }
}

fn describe_repairs(mended: Mended) -> List<Text> {
  claim mended.trimmed.inner_walls.is_empty()
    or result.has(describe_dropped(mended.trimmed.inner_walls.size, "of inner walls"))

  var repairs = List<Text>()
  if mended.joined > 0 {
    repairs.push("Joined {mended.joined.with_noun("corner", "corners")} that nearly matched.")
  }

  for (count, reason) in [
    (mended.dropped.not_finite, "with a coordinate that isn't a finite number"),
    (mended.dropped.collapsed, "with two corners in one place"),
    (mended.dropped.repeated, "that repeated another"),
    (Int(mended.trimmed.inner_walls.size), "of inner walls"),
  ] {
    if count > 0 { repairs.push(describe_dropped(count, reason)) }
  }

  if mended.turned > 0 {
    repairs.push("Turned {triangle_count(mended.turned)} around.")
  }

  repairs
}

fn describe_dropped(count: Int, reason: Str) -> Text { "Dropped {triangle_count(count)} {reason}." }

fn describe_scrap(scrap: Scrap) -> Text {
  "{extent(scrap.size, scrap.center)}, {triangle_count(scrap.faces.size)}: {scrap.outcome.label}"
}

fn describe_hole(hole: Hole) -> Text {
  "{extent(hole.size, hole.center)}, {hole.rim.size.with_commas()} edges: {hole.outcome.label}"
}

// The size is rounded up, so that giving it as --max-hole or --trim admits the hole or the scrap.
fn extent(size: F64, center: Vector) -> Text {
  place = "({rounded(center.x)}, {rounded(center.y)}, {rounded(center.z)})"
  "{(size * 1000.0).ceil() / 1000.0} wide at {place}"
}

// Adding 0 turns -0 into 0.
fn rounded(coordinate: F64) -> F64 { coordinate.round_to(3) + 0.0 }

fn describe_surface(surface: SurfaceSummary) -> Text {
  // Only a closed surface is called closed.
  claim result.starts_with("{surface.role.label}, closed,") == surface.is_closed

  state = if surface.is_closed { "closed" } else { "not closed" }
  "{surface.role.label}, {state}, {triangle_count(surface.triangles.size)}"
}

fn describe_edge(edge: Edge, uses: Uses) -> Text {
  "{coordinates(edge.from)} to {coordinates(edge.to)}: {uses.fault().label}"
}

// A student may have chosen the name, so it mustn't be able to add lines to the report.
fn describe_held(name: Str) -> Text { "Held back as {printf.replace_control_chars(name)}" }

fn verdict(model: stl.Model, mended: Mended) -> Text {
  if not mended.is_printable() { return "Not ready to print: {obstacle(mended)}." }
  if model.length.may_lose_triangles() { return "Closed, but part of the model may be missing." }
  "Ready to print."
}

fn obstacle(mended: Mended) -> Text {
  if mended.triangles.is_empty() { return "the model is empty" }
  if mended.bad_edges.is_empty() { return "a surface has no thickness" }
  mended.bad_edges.size.with_noun("bad edge", "bad edges")
}

fn section(title: Text, items: [Text]) -> List<Text> {
  if items.is_empty() { [] } else { [title] + items.map(item => indented(item)) }
}

fn indented(item: Str) -> Text { "  {item}" }

fn triangle_count(count: Int) -> Text { count.with_noun("triangle", "triangles") }

fn coordinates(point: Point) -> Text {
  "({F32.from_bits(point.x)}, {F32.from_bits(point.y)}, {F32.from_bits(point.z)})"
}
