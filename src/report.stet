// Words the report.
import ./inspection { BadEdges }
import ./stl
import ./triangles { Point }

pub fn describe_input(model: stl.Model) -> Text {
  found = model.triangles.size.with_noun("triangle", "triangles")
  count = Int(model.count).with_commas()
  match model.length {
    :matches => "Read {found}."
    :truncated => "Read {found}. The file is truncated: its count says {count}."
    :count_too_low => "Read {found}, though the file's count says {count}."
    :trailing_bytes(size) => "Read {found}, and ignored {size.with_noun("byte", "bytes")} more."
  }
}

pub fn describe_edges(bad_edges: BadEdges) -> List<Text> {
  if bad_edges.is_empty() { return [] }

  var lines: List<Text> = ["Edges that prevent printing:"]
  for edge, uses in bad_edges {
    lines.push("  {coordinates(edge.from)} to {coordinates(edge.to)}: {uses.fault().label}")
  }

  lines
}

fn coordinates(point: Point) -> Text {
  "({F32.from_bits(point.x)}, {F32.from_bits(point.y)}, {F32.from_bits(point.z)})"
}
