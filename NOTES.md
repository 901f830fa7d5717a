# Notes

## Open questions about the spec
- **Which file format?** The spec names none. The command reads Wavefront OBJ, which nearly every mesh program can write.
- **Is a point that no triangle uses part of the mesh?** Programs drop such points as they resave, so here it isn't. It changes no sum and no comparison.
- **Are two points at the same place one point?** Here they aren't. Welding them changes how the triangles are connected, and so changes the sums.
- **Does "moving" include turning?** Here it doesn't, since a turn seldom keeps coordinates whole. A turned, mirrored or scaled copy has another shape.
- **How long does refinement go on?** The spec says "repeatedly". It's eight rounds, since settling can take a thousand on a regular grid. So the connections sum alone can miss a change in how far apart two distant features of a regular grid are. The shape sum sees it.
- **How hard should `compare` try to line up a changed scan?** It goes by points that kept their surroundings, and by the corners of the bounds. A copy that was unwelded, cropped on both sides and moved has neither, so it's reported as all removed and all added, though it shares most of its triangles. Letting single triangles vote would find it, and take more time.
- **What should `compare` exit with if its report is lost,** as on a full disk? It says so on standard error, and exits with 101 if the scans are the same, but still with 1 if they differ. `diff` exits with 2 for both.

## Rules that must always hold
1. Renumbering points, reordering faces or starting a triangle at another corner never changes a fingerprint.
2. Moving the whole fossil leaves its sums unchanged.
3. Two pieces are called identical only after their actual triangles are compared, and found to be the same.
4. The sums are separate: flipping a face changes only the facing sum, and moving a point never changes the connections sum.
5. A copy that was only shuffled or moved is never said to differ.
6. No difference is hidden: every face is in an identical piece, has a twin in the other scan, or is reported.
7. A file that isn't a mesh of triangles with whole coordinates is refused. Nothing is rounded or guessed.

## Other rules
- A coordinate has at most 18 digits. It may be written as `12.000` or `1.2e+01` if it's exactly whole.
- A mesh has at most 2^30 points and 2^30 faces, and at least one face.
- Textures, normals, groups, materials, comments, and any numbers after a point's third are ignored. Any other statement is refused, and so is a face that doesn't have three corners.
- A corner may be negative, or name a later point. A face may repeat a point or another face, and each repeat counts.
- Faces that share even one point are in the same piece. Pieces of equal size are numbered by their low corners.
- Moving one piece among the others changes the whole mesh's shape and facing sums, and makes the scans differ, though the piece is still identical.
- `sum` reports a file that it can't read, goes on with the rest, and exits with 2.
- A file whose size or time changes between being opened and being read to its end is refused. A change that keeps both goes unseen, and so does a file that was cut short earlier and is still a mesh.
- Where points coincide, matching them takes a search. If that runs for more than 100 million steps and 200 for each face of the piece, `compare` says that it can't tell, and gives no verdict. It takes thousands of coinciding points that all look alike, such as a closed grid that's all at one place. An area that a scanner missed doesn't do it.
- Lining up a changed piece is a best guess. One that moved on its own and kept no recognizable point is reported as removed and added.
- If a scan has the same triangle twice, which of the two a report names depends on the file's order. Where that triangle is in a changed patch, and its copies have different points, none of them counts toward a seam.
- A removed or added piece's bounds are in its own scan's coordinates.
