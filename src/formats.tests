import ./files { binary_stl, source_of }
import ./samples { obj_text, tetrahedron }

fn format_of(contents: [u8]) -> Format { Format.of(source_of(contents)) }

test "the size makes a file a binary STL, however it begins" {
  bytes = binary_stl(tetrahedron(), each("", "solid tooth", "v 1 2 3\n", "plywood\n"))
  expect format_of(bytes) == :binary_stl
  expect format_of(bytes[..bytes.size - 1]) != :binary_stl
  expect format_of(concat([bytes, "\n"])) != :binary_stl
}

test "anything else is OBJ" {
  expect format_of(each("", "v", obj_text(tetrahedron()).repeat(9))) == :obj
}
