# Notes

## Rules that must always hold
In an STL, or with `--weld`, the mesh that these speak of is the welded one. So moving a point onto another there also joins the two.

1. Renumbering points, reordering faces, starting a triangle at another corner or moving the whole fossil never changes a sum. A copy that was only changed in those ways is never said to differ.
2. The sums are separate: flipping a face changes only the facing sum, and moving a point never changes the connections sum.
3. Two pieces or files are called identical, or one a copy of the other, only after their actual triangles are compared and found to be the same. An original is never itself listed as a copy, under any path or link.
4. No difference is hidden: every face is in an identical piece, has a twin in the other scan, or is reported.
5. A file that isn't a mesh of triangles with whole coordinates is refused. Nothing is rounded or guessed.
6. A mesh has the same sums and gets the same verdict whichever format holds it, and whichever line ends an OBJ or a text STL uses.
7. Welding never loses a face, or joins points at different places. With `--weld`, the sums and the verdict depend only on the triangles, and never on how a file shares its points.
8. `--copies` only adds lines. The sums are the same as without it, and no file is changed or deleted.

## Other rules
### Meshes and pieces
- A point that no triangle uses changes no sum and no comparison.
- Moving doesn't include turning. A turned, mirrored or scaled copy has another shape.
- A face may repeat a point or another face, and each repeat counts.
- Faces that share even one point are in the same piece. Pieces of equal size are numbered by their low corners.
- Moving one piece among the others changes the whole mesh's shape and facing sums, and makes the scans differ, though the piece is still identical.
- Welding makes one piece of those that share a place. It keeps even a face that now repeats a point or another face, and changes no sum of a scan that has no coinciding points.

### Reading files
- The contents decide the format, and never the name. A file is a PLY if its first line is `ply`. Otherwise it's a binary STL if it has 84 bytes and 50 for each triangle that its count declares, even if it's also a good OBJ. Otherwise it's a text STL if its first word is `solid`, and anything else is OBJ.
- A coordinate has at most 18 digits. In text it's taken as written, whatever type a PLY declares, and may be `12.000` or `1.2e+01` if it's exactly whole. A binary one must be exactly whole too, and minus zero is zero.
- A mesh has at most 2^30 points and 2^30 faces, and at least one face. A corner that names no point is refused.
- In OBJ and text STL, a line ends at a line feed, a carriage return, or the two as CR LF, in any mix. Line numbers in messages count each of those once.
- In OBJ, the `v` and `f` lines are read. Textures, normals, groups, materials, comments, and any numbers after a point's third are ignored, and any other statement is refused. A corner may be negative, or name a later point.
- A PLY may be text, or binary in either byte order. Its points are the `vertex` element's `x`, `y` and `z`, and its faces the `face` element's list `vertex_indices` or `vertex_index`. All else is skipped. A header that has any of those twice is refused, and so is one with `tristrips`, even if it counts none.
- Each record of a text PLY has a line of its own, which only a line feed ends. Blank lines are skipped.
- A PLY's version is 1.0, and its types are the usual eight, in either spelling, so 64-bit integers are refused. A corner or a list's length may have any of them, if its value is whole.
- In an STL, the order of a triangle's corners gives its facing. Normals and spare bytes are ignored.
- In a text STL, keywords are in lower case, and any blank space separates words. Several solids make one mesh. A solid's name is the rest of its line, and needn't match at `endsolid`.
- A normal or another skipped value in PLY or STL text has to begin like a number, `nan` or `inf`.
- A PLY or STL file with less or more data than it declares is refused, but for blank space after text. Only OBJ may begin with a byte-order mark.
- A binary STL of the wrong size counts as text, and is refused as that. If a refused text has a zero byte near its start, the message adds the size that it would need as a binary STL.
- A file of 64 MB or more is first checked by its size and its beginning, which is at least the first 1,024th of it. If it has several faults, the message names one that shows there. The time and memory go by how far in that is. If a comment, a name or a skipped number runs on to the file's end, it's read through in little memory before it's refused.
- A file whose size or time changes between being opened and being read to its end is refused. A change that keeps both goes unseen.

### Comparing
- Only one of the two scans can come from standard input. If both files are bad, the message is about the first.
- The search among coinciding points may take 100 million steps, and 200 more for each face of the piece. Whether a shuffled copy reaches that can depend on its numbering.
- Lining up a changed piece is a best guess. One that moved on its own and kept no recognizable point is reported as removed and added. So is a copy that was unwelded, cropped on both sides and moved, unless you pass `--weld`.
- If a scan has the same triangle twice, which of the two a report names depends on the file's order. Where that triangle is in a changed patch, and its copies have different points, none of them counts toward a seam.
- A removed or added piece's bounds are in its own scan's coordinates.

### Copies
- Only whole files are copies, even with `--pieces`. Finding a copy doesn't change the exit code, and nor does a pair of which it can't tell.
- A refused file is neither an original nor a copy. A name that was already given gets no line, even if it was refused then.
- Hard links are one file, and so are `-` and tooth.obj after `< tooth.obj`.
- A copy with several names gets one line, at the place of the first. The line gives the first of them that isn't itself a symbolic link and hasn't gone by then, or else the first. A path through a linked folder isn't itself a link, and nor is `-`. An original goes by its first name, even if that's a link.
- Only the sums of a file on disk are kept, and it's read again if another has the same. If it has changed or gone by then, it's reported like a refused file, with exit code 2, and is neither an original nor a copy. Its sums have already been printed.
- Files that go missing add no time. Only if an original goes after some of its copies were found are those compared again, with the next original.

### Output and speed
- If its output can't be written, as on a full disk, either command says so on standard error. It then exits with 101 in place of 0, but still with 1 if the scans differ, and with 2 if a file was refused. A closed pipe, as after `| head`, ends it quietly, and the shell reports 141.
- The general code takes over for:
  - a small scan, of about 100 KB as OBJ, or a coordinate beyond 32 bits
  - an OBJ file that's bad, or has a line of over 64 KB, or has points mixed among faces that name later ones
  - scans that differ in more than about an eighth of their points or faces, or in small spots nearly all over
  - a damaged scan that's so regular that few of its points are unique, or a piece that was both changed and moved
  - repeated triangles or pieces, where the report depends on their order
