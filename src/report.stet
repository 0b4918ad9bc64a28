// Words the report.
import ./stl

pub fn describe_input(model: stl.Model) -> Text {
  found = model.triangles.size.with_noun("triangle", "triangles")
  count = Int(model.count).with_commas()
  match model.length {
    :matches => "Read {found}."
    :truncated => "Read {found}. The file is truncated: its count says {count}."
    :count_too_low => "Read {found}, though the file's count says {count}."
    :trailing_bytes(size) => "Read {found}, and ignored {size.with_noun("byte", "bytes")} more."
  }
}
