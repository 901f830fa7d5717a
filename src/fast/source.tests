import system { FakeDisk }

with Fs, Disk, FileInfo, FileControl = FakeDisk.new()

test "a file that's cut short while it's read is a failure, and not a shorter scan" {
  io.save("scan.obj", "v 1 2 3\n")
  input = Source.of(io.open("scan.obj"))
  var text = [u8(0); 8]
  input.read(0, edit text)
  expect text == "v 1 2 3\n".bytes

  io.open_to_write("scan.obj").resize(7)
  expect input.read(0, edit text) fails io.Error { reason: :busy, .. }
}
