# Reviews

## 2027-01-08, at 13c57f8
Two bugs, both in rare situations. I saw no wrong sum, no wrong verdict and no panic.

What I tried, on the built program:
- 4,500 generated pairs of scans: shuffled, moved and damaged, with coinciding points, repeated faces and repeated pieces. The fast and general code printed the same, and `--copies` agreed with `compare`. Where no piece was removed, added or moved apart, a separate model found no difference outside the patches.
- 1,400 meshes, each written as OBJ, PLY and STL in odd but allowed ways, and 16,800 corruptions of those files.
- 34 awkward shapes, most of about a million triangles (missed areas, loose triangles, fans, flat grids, 18-digit coordinates), and some thousands of missed areas with holes.
- Scans of 72 million triangles (3 GB), also piped and welded.
- `--copies` with links, repeated and odd names, pipes, 3,000 files, and a folder that moves during the run. A stalled pipe, and a full disk.

### Bugs
**1. `--copies` gets far slower with each file that goes missing during the run.**
- Input: 60 different scans of 500,000 triangles, each twice in keep/ and once in inbox/. Run `sum --copies keep/* inbox/* fifo`. While it waits for the named pipe, rename inbox/, and then write any mesh to the pipe.
- Right answer: 60 copies and 60 messages, in no more than the 2 s that finding all 120 copies takes when nothing moves. README.md promises about one `compare` for each copy.
- It gave the right lines, but took 66 s. That's about 60 times 60 comparisons, so at README.md's 0.6 s for ten million triangles it would be over half an hour.

**2. A missed area can make `compare` give up on a copy that was only shuffled.**
- Input: a two-sided sheet of 28,322 faces, with every other triangle left out, and all but its first three rows missed (written as 0 0 0). Define this, and run `sheet 1 > a.obj; sheet 7919 > b.obj`:

      sheet() { awk -v k=$1 'function at(p) { return p * k % 14400 } BEGIN {
        for (p = 0; p < 14400; p++) v[at(p)] = p < 360 ? p % 120 " " int(p / 120) " " p * p % 997 : "0 0 0"
        for (p = 0; p < 14400; p++) print "v", v[p]
        for (q = 0; q < 14400; q++) { p = q * k % 14400; if (p % 120 == 119 || p >= 14280) continue
          a = at(p) + 1; b = at(p + 121) + 1; c = at(int(p / 120) % 2 ? p + 120 : p + 1) + 1
          print "f", a, b, c; print "f", a, c, b } }'; }

- Right answer: "same mesh", as `sheet 7` and `sheet 11` get. NOTES.md says of the search's limit that "an area that a scanner missed doesn't do it", and the numbering shouldn't matter.
- `compare a.obj b.obj` said "can't tell whether two pieces are identical" and exited with 2. `sum --copies` warned, and didn't list the copy.
- It also happens with a round missed area inside a scan. I only saw it where the area was both two-sided and regularly holed, and `--weld` avoids it.

### For the owner to decide
Each of these looks deliberate, but deleting by the `--copies` list could lose something.
- **A file can be called a copy of itself.** `cat a.obj | meshsum sum --copies - a.obj` prints "a.obj is a copy of -", as README.md warns. So does `- a.obj <> a.obj`, or `- a.obj < a.obj` once a script has read a comment line from that input. README.md doesn't name those two.
- **Different names can print alike.** With Zähne.obj and Zöhne.obj named in Latin-1, it prints "Z�hne.obj is a copy of Z�hne.obj", and nothing says which to keep. Tabs and line breaks in names do the same. The ticket does ask for names as they are beside the sums.
- **The copy may hold more than its original.** A file with extra points that no face uses is listed as a copy of one without them. README.md warns of colors and textures, but not of points.
- **Some damaged OBJ files are taken without a word.** One that's cut at the end of a line gets sums and exit code 0, as NOTES.md says. And a lone carriage return doesn't end a comment: examples/tooth.obj with `# more\rf 1 2 5\r\n` added is called a copy of tooth.obj, though an editor may show one more face.

## 2027-01-08, at aee9203
Two more bugs, both in rare situations. Neither lists a false copy. The two above are still open, and I didn't try them again.

What I tried, on the built program, where the last review didn't:
- 62,000 generated pairs with pieces removed, added, repeated, broken, glued and moved apart. A separate model checked each report's pieces, shifts, counts and patch bounds, and that undoing it leaves the same triangles. 2,000 of them, mostly of several tiles, also ran on one to four cores and through the general code, with the same output.
- 4,000 pairs with known holes in pieces that moved on their own. Each report gave just those faces and moves.
- 2,200 shuffled sheets, tubes and rings with missed areas, with poles, fins, two sides or repeated faces. All were the same mesh.
- 3,100 corruptions of OBJ files of 3 MB, many at the edges of the fast reader's batches. Both readers agreed. OBJ files of up to 2,500 objects, with points among the faces.
- Files that are cut, extended, overwritten, replaced or deleted during a run. Closed standard input and output, `/dev/stdin`, names that look like options, and huge files that aren't meshes.

### Bugs
**1. If files are resaved during a run, `--copies` can silently miss a copy and name the wrong original.**
- Input, on a disk that reuses inode numbers, as ext4 does. `sed -i` stands for any program that saves by replacing a file, and changes no byte here. The pipe only sets the timing: it also happens while large scans are being summed.

      cp examples/tooth.obj a.obj; for n in b c d; do cp examples/worn.obj $n.obj; done; mkfifo fifo
      meshsum sum --copies a.obj fifo b.obj c.obj d.obj &
      { sed -i '' a.obj b.obj; echo 'v 0 0 0'; echo 'f 1 1 1'; } > fifo; wait

- Right answer: "c.obj is a copy of b.obj" and "d.obj is a copy of b.obj". The ticket makes the first of them the original, and b.obj was replaced before it was opened, and never after. That's also what it prints with `touch` in place of `sed`.
- It printed equal sums for all three, and then only "d.obj is a copy of c.obj", with no message and exit code 0.

**2. A file that's larger than memory crashes `sum`, even if its first line shows that it's no mesh.**
- Input: a stand-in for a CT volume in the scans' folder, which `sum *` would meet. It takes no disk space.

      printf 'NRRD0004\n' > ct.raw; truncate -s 200G ct.raw
      meshsum sum --copies examples/tooth.obj examples/resaved.obj ct.raw examples/worn.obj

- Right answer: a message about ct.raw, the other three sums, the line for resaved.obj, and exit code 2. NOTES.md says that `sum` "reports a file that it can't read, goes on with the rest, and exits with 2".
- It printed two sums, then "The program ran out of memory" with a stack trace, and exited with 102. It didn't name the file, sum worn.obj or list the copy. `compare` crashes too.
- On a machine of 24 GB, 30G does the same. At 4G the file is refused at line 1, after taking 4 GB of memory.

### For the owner to decide
- **A text PLY that's cut inside its last number is taken without a word.** With the last line `3 10 11 12` cut to `3 10 11 1`, `sum` gives other sums and exit code 0, and `compare` shows a face that the scan never had. NOTES.md allows it, as a cut file that's "still a mesh". The only sign is the missing line break at the end.
- **The connections sum sees as far as seven rounds do, though README.md and NOTES.md say eight.** Take a closed band of 100 squares, each cut along the same diagonal, and mark two points of one rim with a face `f p p p` each. Marks 13 or 14 edges apart get the same connections sum as marks 21 apart. A separate model tells them apart in eight rounds, and not in seven. People keep their sums, so it may be the words that should change.
- **A link can be listed in place of the spare file.** If link.obj leads to real.obj, a copy of tooth.obj, then `sum --copies tooth.obj link.obj real.obj` lists only link.obj. Deleting that frees nothing. With real.obj named first, only it is listed, and deleting it breaks the link. This belongs with the first open question in NOTES.md.
