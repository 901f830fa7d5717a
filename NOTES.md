# Notes

## Rules that must always hold
In an STL, or with `--weld`, the mesh that these speak of is the welded one. So moving a point onto another there also joins the two.

1. Renumbering points, reordering faces, starting a triangle at another corner or moving the whole fossil never changes a sum. A copy that was only changed in those ways is never said to differ.
2. The sums are separate: flipping a face changes only the facing sum, and moving a point never changes the connections sum.
3. Two pieces or files are called identical, or one a copy of the other, only after their actual triangles are compared and found to be the same. An original is never itself listed as a copy, under any path or link.
4. No difference is hidden: every face is in an identical piece, has a twin in the other scan, or is reported.
5. A file that isn't a mesh of triangles with whole coordinates is refused. Nothing is rounded or guessed.
6. A mesh has the same sums and gets the same verdict whichever format holds it, and whichever line ends an OBJ or a text STL uses.
7. Welding never loses a face, or joins points at different places. With `--weld`, the sums and the verdict depend only on the triangles, and never on how a file shares its points.
8. `--copies` only adds lines. The sums are the same as without it, and no file is changed or deleted.

## Other rules
- A point that no triangle uses changes no sum and no comparison.
- Moving doesn't include turning. A turned, mirrored or scaled copy has another shape.
- Refinement has eight rounds, so the connections sum alone can miss a change in how far apart two distant features of a regular grid are. The shape sum sees it.
- A coordinate has at most 18 digits. In text it's taken as written, whatever type a PLY declares, and may be `12.000` or `1.2e+01` if it's exactly whole. A binary one must be exactly whole too, and minus zero is zero.
- A mesh has at most 2^30 points and 2^30 faces, and at least one face.
- In OBJ, textures, normals, groups, materials, comments, and any numbers after a point's third are ignored. Any other statement is refused, and so is a face that doesn't have three corners.
- An OBJ corner may be negative, or name a later point.
- A PLY's points are the `vertex` element's `x`, `y` and `z`, and its faces the `face` element's list `vertex_indices` or `vertex_index`. A header that has any of those twice is refused, and so is one with `tristrips`, even if it counts none.
- Each record of a text PLY has a line of its own, which only a line feed ends. Blank lines are skipped.
- A PLY's version is 1.0, and its types are the usual eight, in either spelling, so 64-bit integers are refused. A corner or a list's length may have any of them, if its value is whole.
- In a text STL, keywords are in lower case, and any blank space separates words. A solid's name is the rest of its line, and needn't match at `endsolid`.
- A normal or another skipped value in PLY or STL text has to begin like a number, `nan` or `inf`.
- A PLY or STL file with less or more data than it declares is refused, but for blank space after text. Only OBJ may begin with a byte-order mark.
- A file with just the size of a binary STL is read as one, even if it's also a good OBJ. A binary STL of the wrong size counts as text, and is refused as that. If a refused text has a zero byte near its start, the message adds the size that it would need as a binary STL.
- A file of 64 MB or more is first checked by its size and its beginning, which is at least the first 1,024th of it. If it has several faults, the message names one that shows there.
- A face may repeat a point or another face, and each repeat counts.
- Faces that share even one point are in the same piece. Pieces of equal size are numbered by their low corners.
- Moving one piece among the others changes the whole mesh's shape and facing sums, and makes the scans differ, though the piece is still identical.
- `sum` reports a file that it can't read, goes on with the rest, and exits with 2.
- A file whose size or time changes between being opened and being read to its end is refused. A change that keeps both goes unseen, and so does a file that was cut short earlier and is still a mesh.
- A file is a copy if `compare` calls it the same mesh as an earlier one. Its original is the first such file on the command line. A refused file is neither, and a name that was already given gets no line, even if it was refused then.
- Hard links are one file, and so are `-` and tooth.obj after `< tooth.obj`. A path through a linked folder isn't itself a symbolic link, and nor is `-`. A copy's later name is passed over if it has gone by the time that the copies are listed.
- `--copies` reads a file again if another has its sums. If it has changed or gone by then, it's reported like a refused file, with exit code 2, and is neither an original nor a copy. Its sums have already been printed.
- Where points coincide, matching them takes a search. If that runs for more than 100 million steps and 200 for each face of the piece, `compare` says that it can't tell, and gives no verdict. It takes many coinciding points that look alike however far out their surroundings are followed, and yet can't all stand in for each other. README.md has examples.
- Lining up a changed piece is a best guess. One that moved on its own and kept no recognizable point is reported as removed and added. So is a copy that was unwelded, cropped on both sides and moved, unless you pass `--weld`.
- If a scan has the same triangle twice, which of the two a report names depends on the file's order. Where that triangle is in a changed patch, and its copies have different points, none of them counts toward a seam.
- A removed or added piece's bounds are in its own scan's coordinates.
