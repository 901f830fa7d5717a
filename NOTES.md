# Notes

## Open questions about the spec
- **Which file format?** The spec names none. The command reads Wavefront OBJ, which nearly every mesh program can write.
- **Is a point that no triangle uses part of the mesh?** Programs drop such points as they resave, so here it isn't. It changes no sum and no comparison.
- **Are two points at the same place one point?** Here they aren't. Welding them changes how the triangles are connected, and so changes the sums.
- **Does "moving" include turning?** Here it doesn't, since a turn seldom keeps coordinates whole. A turned, mirrored or scaled copy has another shape.

## Rules that must always hold
1. Renumbering points, reordering faces or starting a triangle at another corner never changes a fingerprint.
2. Moving the whole fossil leaves its sums unchanged.
3. Two pieces are called identical only after their actual triangles are compared, and found to be the same.
4. The sums are separate: flipping a face changes only the facing sum, and moving a point never changes the connections sum.
5. A copy that was only shuffled or moved is never said to differ.
6. No difference is hidden: every face is in an identical piece, has a twin in the other scan, or is reported.
7. A file that isn't a mesh of triangles with whole coordinates is refused. Nothing is rounded or guessed.
