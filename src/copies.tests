// These tests run `sum --copies` on a simulated machine.
import file_details
import io
import random
import sim
import system
import tasks
import server/scenarios { CommandResult, run_command, write_file }
import ./files { format_count, in_format, solid_of, text_ply, text_stl }
import ./fixtures {
  claw, fang_obj, fang_sums, fuller_fang_sums, large_slab, split_tooth_ply, tetrahedron_obj,
  tetrahedron_sums, tooth, tooth_body, with_tool,
}
import ./mesh { Mesh, Point }
import ./samples { moved, obj_text, point, shuffled, terrain, together }
import ./scan { Scan }

// Expects what `sum` prints without --copies, and then these copies, each with its original.
fn expect_copies(arguments: Str, copies: [(Str, Str)], input: [u8] = []) {
  var expected = run_command("sum {arguments}", input)
  for (name, original) in copies {
    expected.stdout.add("identical: {name} is a copy of {original}\n")
  }

  expect run_command("sum --copies {arguments}", input) == expected
}

fn resaved(original: Mesh, shift: Point) -> Mesh { moved(shuffled(original, 1), shift) }

test "--copies points out a resaved scan, and not a worn one" with scenarios {
  with_tool(() => {
    write_file("tooth.obj", obj_text(tooth()))
    write_file("worn.obj", obj_text(tooth()).replace("8 8 32", "8 8 31"))
    write_file("resaved.stl", text_stl(resaved(tooth(), point(100, 0, -5)), 1))
    expect run_command("sum --copies tooth.obj worn.obj resaved.stl") == CommandResult {
      stdout: """
        2b58929f57805457 f4502c61ef9568db a0c5c0cf2d7e4e0d  tooth.obj
        2b58929f57805457 2e91db937b7f3698 aec9b70965bc9e0d  worn.obj
        2b58929f57805457 f4502c61ef9568db a0c5c0cf2d7e4e0d  resaved.stl
        identical: resaved.stl is a copy of tooth.obj

        """,
    }
  })
}

test "copies come in the order given, each with the first of its kind" with scenarios {
  with_tool(() => {
    write_file("tooth.ply", text_ply(4, 4, tooth_body))
    write_file("claw.obj", obj_text(claw(0)))
    write_file("old/claw 2.stl", text_stl(claw(-7), 1))
    write_file(
      "b.obj",
      "v 999 999 999\nv 8 8 32\nv 0 0 0\nv 40 0 0\nv 0 12 0\nf 3 4 2\nf 3 2 5\nf 3 5 4\nf 2 4 5\n",
    )
    write_file("a.stl", text_stl(resaved(tooth(), point(0, 3, 0)), 1))
    expect_copies("tooth.ply claw.obj 'old/claw 2.stl' b.obj a.stl", [
      ("old/claw 2.stl", "claw.obj"),
      ("b.obj", "tooth.ply"),
      ("a.stl", "tooth.ply"),
    ])
  })
}

test "a flip, a turn, a repeated face or a moved piece makes a scan no copy" with scenarios {
  text = obj_text(tooth())
  with_tool(() => {
    write_file("tooth.obj", text)
    write_file("flipped.obj", text.replace("f 1 3 2", "f 1 2 3"))
    write_file("turned.obj", text.replace("0 12 0", "0 0 12").replace("8 8 32", "8 -32 8"))
    write_file("twice.obj", text + "f 1 3 2\n")
    write_file("both.obj", obj_text(together([tooth(), claw(100)])))
    write_file("apart.obj", obj_text(together([tooth(), claw(101)])))
    expect_copies("tooth.obj flipped.obj turned.obj twice.obj both.obj apart.obj", [])
  })
}

test "with --pieces, only whole files are copies" with scenarios {
  both = together([tooth(), claw(100)])
  with_tool(() => {
    write_file("tooth.obj", obj_text(tooth()))
    write_file("both.stl", text_stl(resaved(both, point(5, 5, 5)), 1))
    expect_copies("--pieces - tooth.obj both.stl", [("both.stl", "-")], in_format(both, 1, 1))
  })
}

test "a scan with coinciding points has its STL as a copy only with --weld" with scenarios {
  input = obj_text(shuffled(tooth(), 1))
  with_tool(() => {
    write_file("split.ply", split_tooth_ply())
    write_file("split.stl", text_stl(tooth(), 1))
    expect_copies("split.ply split.stl -", [("-", "split.stl")], input)
    expect_copies(
      "--weld split.ply split.stl -",
      [("split.stl", "split.ply"), ("-", "split.ply")],
      input,
    )
  })
}

test "a name that was already given gets no line" with scenarios {
  with_tool(() => {
    write_file("tooth.obj", obj_text(tooth()))
    write_file("spare.obj", obj_text(shuffled(tooth(), 1)))
    expect_copies("tooth.obj tooth.obj spare.obj spare.obj", [("spare.obj", "tooth.obj")])
    expect_copies("tooth.obj spare.obj tooth.obj", [("spare.obj", "tooth.obj")])
    expect_copies("- - spare.obj", [("spare.obj", "-")], obj_text(tooth()))
  })
}

test "another path or a link to a file isn't a copy of it" with scenarios {
  other = each("./a.obj", "link.obj", "hard.obj")
  with_tool(() => {
    write_file("spare.obj", tetrahedron_obj)
    file_details.make_symlink("a.obj", "link.obj")
    file_details.make_hard_link("a.obj", "hard.obj")
    expect run_command("sum {other}").exit_code == 0
    expect_copies("a.obj {other} spare.obj ./spare.obj", [("spare.obj", "a.obj")])
    expect_copies("{other} spare.obj a.obj", [("spare.obj", other)])
  })
}

test "a refused file is neither an original nor a copy" with scenarios {
  arguments = "half.obj tooth.obj half2.obj missing.obj spare.ply"
  with_tool(() => {
    for name in ["half.obj", "half2.obj"] {
      write_file(name, "v 0 0 0.5\nv 1 0 0\nv 0 1 0\nf 1 2 3\n")
    }

    write_file("tooth.obj", obj_text(tooth()))
    write_file("spare.ply", in_format(resaved(tooth(), point(1, 1, 1)), 1, 1))
    expect run_command("sum --copies {arguments}").exit_code == 2
    expect_copies(arguments, [("spare.ply", "tooth.obj")])
  })
}

test "a file that's no mesh doesn't end the run" with scenarios {
  arguments = "fang.obj resaved.stl ct.raw more.obj"
  with_tool(() => {
    write_file("fang.obj", fang_obj)
    write_file("resaved.stl", solid_of("fang", fang_obj))
    write_file("ct.raw", concat(["NRRD0004\n", List.filled(200, u8(0))]))
    write_file("more.obj", "{fang_obj}f 1 2 3\n")
    printed = run_command("sum {arguments}")
    expect printed.exit_code == 2 and printed.stderr.starts_with("meshsum: ct.raw: line 1: ")
    expect printed.stdout
      == "{fang_sums}  fang.obj\n{fang_sums}  resaved.stl\n{fuller_fang_sums}  more.obj\n"
    expect_copies(arguments, [("resaved.stl", "fang.obj")])
  })
}

test "a name is printed as it is beside the sums" with scenarios {
  with_tool(() => {
    for name in ["one\n.obj", "two\t.obj"] { write_file(name, tetrahedron_obj) }
    lines = run_command("sum --copies 'one\n.obj' 'two\t.obj'").stdout.lines()
    expect lines[2..] == ["identical: {lines[1][52..]} is a copy of {lines[0][52..]}"]
  })
}

test "equal sums don't make a copy, and don't hide one" with scenarios {
  (wide, square) = (samples.collapsed_torus(12, 3), samples.collapsed_torus(6, 6))
  expect Scan.new(wide).whole.sums == Scan.new(square).whole.sums
  with_tool(() => {
    write_file("wide", obj_text(wide))
    write_file("square", obj_text(square))
    write_file("square2", obj_text(resaved(square, point(1, 0, 0))))
    write_file("wide2", obj_text(resaved(wide, point(2, 0, 0))))
    expect_copies("wide square square2 wide2", [("square2", "square"), ("wide2", "wide")])
  })
}

test "a large scan's copies are found in a file, in a pipe and far away" with scenarios {
  set_time_limit(120s)
  with_tool(() => {
    write_file("near.obj", obj_text(shuffled(large_slab(7), 1)))
    write_file("far.obj", obj_text(large_slab(1 << 40)))
    input = obj_text(large_slab(0))
    expect_copies("--pieces - near.obj far.obj", [("near.obj", "-"), ("far.obj", "-")], input)
  })
}

// Changes or removes one of three equal scans at each of the command's file operations in turn.
test "a file that changes after it was summed is reported, and left out" with scenarios {
  set_time_limit(120s)
  names: List<Str> = ["first", "second", "third"]
  (victim, is_removed) = (names[each(0..3)], each(false, true))
  rest = names.filter(name => name != victim)
  (command, without_it) =
    ("sum --copies first second third", "identical: {rest[1]} is a copy of {rest[0]}")
  reason = if is_removed { "no such file or folder" } else { "it has changed since it was read" }
  with_tool(() => {
    var operation = 1, late_refusals = 0
    loop {
      for name in names { write_file(name, tetrahedron_obj) }
      _ = tasks.sleep(1s)
      undisturbed = run_command(command)
      (printed, change) = sim.pause_at_file_operation(
        operation,
        1m,
        () => run_command(command),
        _ => {
          if is_removed {
            io.remove("./{victim}")
          } else {
            write_file(victim, tetrahedron_obj.replace("0 0 6", "0 0 7"))
          }
        },
      )

      if change is none { break }
      operation += 1
      if printed == undisturbed { continue }  // It came after the file's last read.

      copies = printed.stdout.lines().filter(line => line.starts_with("identical"))
      expect copies == [without_it]
      was_summed = printed.stdout.contains("{tetrahedron_sums}  {victim}\n")
      if printed.stdout.contains("  {victim}\n") and not was_summed {
        expect printed.exit_code == 0 and printed.stderr == ""  // It came before the first.
      } else {
        expect printed.exit_code == 2 and printed.stderr == "meshsum: {victim}: {reason}\n"
        late_refusals += Int(was_summed)
      }
    }

    expect late_refusals > 0
  })
}

// The model compares every pair of files, and never looks at a sum.
test "each copy's original is the first file that compare calls the same" (
  seed: u64,
  should_weld: Bool,
) with scenarios {
  set_time_limit(120s)
  var rng = random.new(seed)
  option = if should_weld { "--weld" } else { "" }
  tangle = samples.tangle(seed)
  kinds = [
    tangle,
    samples.unwelded(tangle),
    together([tangle, tangle]),
    terrain(2, seed),
    samples.collapsed_torus(12, 3),
    samples.collapsed_torus(6, 6),
  ]

  names = List.filled_by(5, i => "scan{i}")
  contents = names.map(_ => {
    kind = shuffled(kinds[rng.below(kinds.size)], u64(rng.below(99)))
    in_format(moved(kind, point(rng.below(3), 0, 0)), rng.below(format_count), seed)
  })

  with_tool(() => {
    var copies = List<(Str, Str)>()
    for i, name in names {
      write_file(name, contents[i])
      first = names[..i].find_where(earlier => {
        run_command("compare {option} {earlier} {name}").exit_code == 0
      })

      if first is some(at) { copies.push((name, names[at])) }
    }

    expect_copies("{option} {names.join(" ")}", copies)
    for i, name in names { expect scenarios.read_file_bytes(name) == contents[i] }
  })
}

// Runs `sum --copies`, and makes a change while that waits for standard input.
fn run_across<E>(arguments: Str, change: fn() fails E) -> CommandResult {
  tool = scenarios.start_command("sum --copies {arguments}")
  _ = tasks.sleep(1m)
  change()
  tool.type_text("v 0 0 0\nf 1 1 1\n")
  tool.close_input()
  exit_code = tool.wait_for_exit(1h) else panic("it ends")
  CommandResult { exit_code, stdout: tool.stdout(), stderr: tool.stderr() }
}

fn listed_copies(printed: CommandResult) -> List<Str> {
  printed.stdout.lines().filter_map(line => line.strip_prefix("identical: "))
}

// Replaces each file with a new one that has its bytes. A disk may give that the inode which was
// freed last.
fn resave(names: [Str], reuses_inodes: Bool) {
  for i, name in names {
    contents = io.read("./{name}")
    if reuses_inodes and i > 0 { io.rename("freed", "new") }
    io.open_to_write("new").resize(0)
    io.open_to_write("new").write_at(0, contents)
    io.rename("./{name}", "freed")
    io.rename("new", "./{name}")
  }
}

test "a file that gets an earlier one's inode is still an original" with scenarios {
  with_tool(() => {
    for name in ["b.obj", "c.obj", "d.obj"] { write_file(name, fang_obj) }
    printed = run_across("a.obj - b.obj c.obj d.obj", () => resave(["a.obj", "b.obj"], true))
    expect listed_copies(printed) == ["c.obj is a copy of b.obj", "d.obj is a copy of b.obj"]
    expect printed.exit_code == 0 and printed.stderr == ""
  })
}

test "it makes no difference which inodes the resaved files get" (seed: u64) with scenarios {
  set_time_limit(120s)
  var rng = random.new(seed), names: List<Str> = ["p", "q", "r", "s", "t"]
  (early_count, keeps_times) = (rng.between(1, 3), rng.below(2) == 0)
  arguments = "{names[..early_count].join(" ")} - {names[early_count..].join(" ")}"
  rng.shuffle(edit names)
  contents = names.map(_ => tetrahedron_obj.replace("0 0 6", "0 0 {rng.between(6, 8)}"))
  replaced = names[..rng.between(2, 5)]
  date = system.FileTime.from_seconds(0)
  with_tool(() => {
    answers = [false, true].map(reuses_inodes => {
      for i, name in names {
        write_file(name, contents[i])
        file_details.set_times("./{name}", date, date)
      }

      run_across(arguments, () => {
        resave(replaced, reuses_inodes)
        if keeps_times {
          for name in replaced { file_details.set_times("./{name}", date, date) }
        }
      })
    })

    expect answers[0] == answers[1]
  })
}

test "a file that's written over between two of its names is no copy of itself" with scenarios {
  (text, copies) = each((tetrahedron_obj, 0), (fang_obj, 1))
  with_tool(() => {
    write_file("b.obj", fang_obj)
    printed = run_across("a.obj - ./a.obj b.obj", () => io.open_to_write("a.obj").write_at(0, text))
    expect listed_copies(printed) == ["b.obj is a copy of ./a.obj"][..copies]
    expect printed.exit_code == 0 and printed.stderr == ""
  })
}

test "a spare is listed by its own name, and not by a link to it" with scenarios {
  with_tool(() => {
    for name in ["fang.obj", "real.obj", "old/spare.obj"] { write_file(name, fang_obj) }
    file_details.make_symlink("real.obj", "link.obj")
    expect_copies("fang.obj link.obj real.obj", [("real.obj", "fang.obj")])
    expect_copies("fang.obj ./fang.obj old/../old/spare.obj old/spare.obj", [
      ("old/../old/spare.obj", "fang.obj"),
    ])
  })
}

// Each name ends in the digit of the file that it leads to. Those that have "link" are symbolic.
test "a copy has one line, at its first name, with the first that's no link" (seed: u64)
    with scenarios {
  set_time_limit(120s)
  var rng = random.new(seed)
  kinds = ["real", "./real", "hard", "here/real", "link", "./link", "link_link"]
  var names = kinds.flat_map(kind => [0, 1, 2].map(digit => "{kind}{digit}"))
  rng.shuffle(edit names)
  names.truncate(rng.between(3, 9))
  by_file = names.group_by(name => name[name.size - 1]).values()
  var copies = List<(Str, Str)>()
  for own in by_file[1..] {
    copies.push((own[own.find_where(name => not name.contains("link")) else 0], names[0]))
  }

  with_tool(() => {
    file_details.make_symlink(".", "here")
    folder = io.Folder.open_to_edit(".")
    for digit in 0..3 {
      write_file("real{digit}", tetrahedron_obj)
      file_details.make_hard_link("./real{digit}", "./hard{digit}")
      file_details.make_symlink_below(folder, "link{digit}", "real{digit}")
      file_details.make_symlink_below(folder, "link_link{digit}", "link{digit}")
    }

    expect_copies(names.join(" "), copies)
  })
}

// Takes names in keep/ and inbox/. The inbox may be away from when they've all been summed.
fn run_on_folders(names: [Text], loses_inbox: Bool) -> CommandResult {
  printed = run_across("{names.join(" ")} -", () => {
    if loses_inbox { io.rename("inbox", "away") }
  })

  if loses_inbox { io.rename("away", "inbox") }
  printed
}

// It counts file operations, of which each comparison makes some.
fn expect_no_more_work_without_inbox(names: [Text]) {
  count = List.filled_by(1024, n => n + 1).partition_point(n => reaches_operation(n, names, false))
  expect not reaches_operation(count + 1, names, true)
}

fn reaches_operation(n: Int, names: [Text], loses_inbox: Bool) -> Bool {
  sim.pause_at_file_operation(n, 1m, () => run_on_folders(names, loses_inbox), _ => {}).1
    is not none
}

test "files that go missing add no work" with scenarios {
  set_time_limit(120s)
  names = ["keep/a", "keep/b", "inbox/a"].flat_map(start => [6, 7, 8].map(z => "{start}{z}"))
  with_tool(() => {
    for name in names {
      write_file(name, tetrahedron_obj.replace("6", name.last_bytes(1)))
    }

    expect_no_more_work_without_inbox(names)
  })
}

// The model starts over without the first missing file that it meets. A name's last character says
// which mesh it has. It returns the copies and the messages.
fn model_without_inbox(names: [Text]) -> (List<Text>, Text) {
  var copies = List<Text>()
  for i, name in names {
    if names[..i].any(earlier => earlier.trim_prefix("./") == name.trim_prefix("./")) { continue }
    first = names[..i].first_where(earlier => earlier.ends_with(name.last_bytes(1))) else continue
    for lost in [first, name] {
      if not lost.contains("inbox") { continue }
      (found, messages) = model_without_inbox(names.filter(other => other != lost))
      return (found, "meshsum: {lost}: no such file or folder\n{messages}")
    }

    copies.push("{name} is a copy of {first}")
  }

  (copies, "")
}

test "whichever files go missing, they only add their messages" (seed: u64) with scenarios {
  set_time_limit(120s)
  var rng = random.new(seed)
  starts = ["keep/a", "keep/b", "keep/c", "./keep/a", "inbox/a", "inbox/b", "./inbox/a"]
  var all = starts.flat_map(start => [6, 7].map(z => "{start}{z}"))
  rng.shuffle(edit all)
  names = all[..rng.between(5, 10)]
  with_tool(() => {
    for name in all {
      write_file(name.trim_prefix("./"), tetrahedron_obj.replace("6", name.last_bytes(1)))
    }

    (printed, (copies, messages)) = (run_on_folders(names, true), model_without_inbox(names))
    expect listed_copies(printed).join("\n") == copies.join("\n")
    expect printed.stderr == messages and printed.exit_code == 2 * Int(messages != "")
    expect_no_more_work_without_inbox(names)
  })
}
