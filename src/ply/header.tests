const usual = """
  ply
  format ascii 1.0
  element vertex 4
  property float x
  property float y
  property float z
  element face 2
  property list uchar int vertex_indices
  end_header

  """

test "a header says which properties matter" {
  text = "ply\r\ncomment no end_header\r\nformat binary_big_endian 1.0\r\nobj_info 7\r\n"
    + "element face 2\r\nproperty int8 x\r\nproperty list uint8 ushort vertex_index\r\n\r\n"
    + "element empty 9\r\nelement edge 0\r\nproperty list char int32 vertex_indices\r\n"
    + "element vertex 4\r\nproperty double z\r\nproperty int16 y\r\nproperty uint x\r\n"
    + "end_header\r\n"
  found = Header.of(text + "\n\r\n")
  expect (found.encoding, found.point_count) == (:binary_big_endian, 4)
  expect (found.size, found.line_count) == (text.size, 16)
  expect found.elements == [
    Element { name: "face", count: 2, properties: [:other(:char), :corners(:uchar, :ushort)] },
    Element { name: "edge", count: 0, properties: [:other_list(:char, :int)] },
    Element {
      name: "vertex",
      count: 4,
      properties: [:coordinate(:z, :double), :coordinate(:y, :short), :coordinate(:x, :uint)],
    },
  ]
}

fn refusal_of(text: Str) -> Refusal? {
  _ = Header.of(text) catch e { return e }
  none
}

test "a bad header is refused" {
  (good, bad, expected) = each(
    ("ascii", "binary", Refusal.bad_line(2, :not_ply_header)),
    ("1.0", "2.0", Refusal.bad_line(2, :not_ply_header)),
    ("1.0", "1.0\nformat ascii 1.0", Refusal.bad_line(3, :not_ply_header)),
    ("format ascii 1.0", "", Refusal.bad_file(:no_format)),
    ("element vertex 4", "", Refusal.bad_line(4, :not_ply_header)),
    ("vertex 4", "vertex -4", Refusal.bad_line(3, :not_ply_header)),
    ("vertex 4", "vertex 99999999999999999999", Refusal.bad_line(3, :not_ply_header)),
    ("vertex 4", "vertex 1073741825", Refusal.too_many_items),
    ("vertex 4", "point 4", Refusal.bad_file(:no_coordinates)),
    ("float y", "real y", Refusal.bad_line(5, :not_ply_header)),
    ("float y", "float", Refusal.bad_line(5, :not_ply_header)),
    ("float y", "list uchar float y", Refusal.bad_file(:no_coordinates)),
    ("float y", "float x", Refusal.bad_file(:declared_twice)),
    ("face 2", "face 0", Refusal.no_faces),
    ("face 2", "edge 2", Refusal.no_faces),
    ("face 2", "face 1073741825", Refusal.too_many_items),
    ("face 2", "vertex 2", Refusal.bad_line(7, :declared_twice)),
    ("list uchar int", "int", Refusal.bad_file(:no_corners)),
    ("indices", "indices\nproperty list int int vertex_index", Refusal.bad_file(:declared_twice)),
    ("indices", "indices\nelement tristrips 1", Refusal.bad_line(9, :triangle_strips)),
    ("end_header", "", Refusal.bad_file(:no_end_header)),
  )

  expect refusal_of(usual.replace(good, bad)) == expected
}
