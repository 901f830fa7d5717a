import system { FakeDisk }
import tasks

with Fs, Disk, FileInfo, FileControl = FakeDisk.new()

test "a file that's cut short while it's read is a failure, and not a shorter scan" {
  io.save("scan.obj", "v 1 2 3\n")
  input = Source.of(io.open("scan.obj"))
  var text = [u8(0); 8]
  input.read(0, edit text)
  expect text == "v 1 2 3\n".bytes

  io.open_to_write("scan.obj").resize(7)
  expect input.read(0, edit text) fails io.Error { reason: :changed, .. }
}

test "a file that's written over between two reads is a failure, and not a mixture" {
  io.save("scan.obj", "v 1 2 3\nv 4 5 6\n")
  input = Source.of(io.open("scan.obj"))
  var line = [u8(0); 8]
  input.read(0, edit line)

  _ = tasks.sleep(1s)
  io.open_to_write("scan.obj").write_at(0, "v 2 2 3\nv 5 5 6\n")
  expect input.read(8, edit line) fails io.Error { reason: :changed, .. }
}
