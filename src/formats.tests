import ./files { binary_stl, source_of }
import ./samples { obj_text, tetrahedron }

fn format_of(contents: [u8]) -> Format { Format.of(source_of(contents)) }

test "the size makes a file a binary STL, however it begins" {
  bytes = binary_stl(tetrahedron(), each("", "solid tooth", "v 1 2 3\n", "plywood\n"))
  expect format_of(bytes) == :binary_stl
  expect format_of(bytes[..bytes.size - 1]) != :binary_stl
  expect format_of(concat([bytes, "\n"])) != :binary_stl
}

test "the first word makes a file a text STL, however much blank space comes first" {
  blank = each("", "\r\n\t", " ".repeat(probe_size - 7 + each(0..9)), "\n".repeat(3 * probe_size))
  expect format_of(blank + each("solid", "solid tooth\n", "solid\r\n")) == :text_stl
  expect format_of(blank + each("", "solidify", "soli", "# solid")) == :obj
}

test "a cut binary STL whose title begins with solid is refused for its size" {
  cut = source_of(binary_stl(tetrahedron(), "solid tooth")[..200])
  expect Format.of(cut).read(cut) fails :or_wrong_size(_, 284, 200)
}

test "anything else is OBJ" {
  expect format_of(each("", "v", obj_text(tetrahedron()).repeat(9))) == :obj
}
