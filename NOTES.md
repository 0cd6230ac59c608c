# Notes

## Rules that must always hold
1. Every triangle has three different corners, and each is one of my points. It has some area, its corners run counterclockwise as seen from the open air, and it overlaps no other on the map.
2. Every contour level is a whole multiple of my interval. The levels are listed in increasing order, and none within the rock's depths is repeated or missed.
3. Every vertex, turned back into my coordinates, is within 0.01 mm of the point that I scanned, so that point lies on its triangles within 0.01 mm.
4. A contour runs where the rock is at that depth, and nowhere else.
5. The map shows the face as I see it when I stand before it, with bulges as bulges, and with its true scale, strike and dip.
6. Unless my `--facing` settled the side, both the map and the summary tell me that it was assumed.
7. My scan is never overwritten.
8. A run that's refused for its header, its count or its levels, or because what's left gives no plane or no triangle, prints no map, and creates or changes no file, not even the mesh.
9. A cropped or stray point has no effect on my map. The plane, side, triangles and contours are those of a file without those points, mapped with the same `--thin` and no boxes or `--strays`.
10. A point is left out by cleaning, and cleaning is mentioned, only if I gave `--keep`, `--cut`, `--strays` or `--thin`. Every such point is counted once, and no triangle uses it. An OBJ still lists it, so vertex n is my point n.
11. The mesh's format changes neither my map nor my triangles. An STL has those that the OBJ would have, in the same order, with their corners in the same order.
12. In a tab-separated file, each coordinate is read whole from its own column, or the run is refused and writes nothing.
13. The kind of line ending never changes my points.

## Other rules
These are the ones that neither SPEC.md nor README.md gives.

### Reading a file
- A header, its count and damaged lines are judged on the whole file, before any cleaning.
- A line that isn't a point, including one with `nan`, with commas inside its numbers or with a coordinate over 100,000 km, stops the run, and its number is given.
- A line is separated by commas or semicolons if one follows its first word. `1, 2, 3,255` is refused, since its last comma may be inside a number. `1,5,2,5,3,5`, with no spaces to tell by, is the point 1, 5, 2.
- A row such as `<TAB><TAB><TAB>9,8,7` is refused in a tab-separated file, and is a point in any other. Such a row isn't separated by tabs, but they would split it into three columns or more, with one of the first three empty. A file is tab-separated if some line is separated by tabs, and every point's line is either that or such a row.
- A first line that's one whole number is a count. If the file is short of it and ends in a broken line, the refusal gives that line's number too. A cut in the last number of the last point can't be seen.
- Any other first line isn't a header if a word in its first three columns starts like a number, even inside brackets. So `X (UTM 32N),Y (UTM 32N),Z` is refused as a damaged point. If it's separated by tabs, what counts is its first three words, wherever they are, and the first word of each of those columns.
- In a header's names, case, quotes of any kind, spaces around a name, and anything in round or square brackets are ignored. What's left is split at its tabs if one comes between two names before any comma or semicolon, or else at its commas and semicolons, or else at its spaces. An empty name counts as a column, so `,x,y,z` is refused, and so is a tab before a tab-separated `x`.
- A header's order is wrong if the first column that it names as east isn't column 1, or likewise north column 2, or up column 3. East is `x`, `e`, `east` or `easting`, north is `y`, `n`, `north` or `northing`, and up is `z`, `up`, `elevation` or `height`. Other names say nothing.
- A header's unit may have spaces or quotes around it in its brackets, and those may follow other brackets or be inside them. Brackets with no name before them in their column say nothing. A header that's wrong in both ways is refused for its order.

### Options and cleaning
- The interval, `--max-gap`, `--strays` and `--thin` are more than 0, with at most three decimal places.
- A box's ends are compared with the coordinates as they were read, with no rounding to the micrometre. A box with a space in it is refused.
- `--strays` rounds coordinates to the micrometre, and an exact half may go either way. Points that round alike are copies, and each is counted. Exactly MM away is within. Cropped points are nobody's neighbours, and dropping a stray never makes another.
- `--thin`'s squares have a corner at the mean of the points that the plane was fitted to, and each owns its left and bottom edges. A square's points, copies too, are ordered from deepest to outermost, with equal depths in the file's order. Of two middle ones, the later is kept.
- With any cleaning option, the summary has its `clean:` line and the map its "Cleaned:" line, under the scale bar, even if nothing was left out. A point counts as kept even if it's then hidden behind another, or `--max-gap` leaves it no triangle. The `mesh:` line's total is the whole file's.
- If cleaning leaves no plane or no triangle, the refusal says how many points were left at that step. Its box is the smallest that holds the whole file, or `:,:,:` for a file with no points.

### The plane and its open side
- The best plane has the least sum of squared perpendicular distances. Fewer than three points are refused, and so are points on one line: those whose width is under a micrometre, or under a millionth of their length.
- Strike follows the right-hand rule. Bearings are from the file's y axis, with no correction for declination. An overhang's dip is under 90° and points back into the hill.
- `--facing` is refused if it's within 5° of running along the face.
- Without `--facing`, the open air is the origin's side, and the map says "(side taken from the origin)". But if the origin is over 10 km away, or no further from the plane than the rock's own relief or a millimetre, the upper side is guessed, and the map says "(side guessed)". An exactly upright plane is then seen from the south, or else from the east.
- Level ground, or a level roof seen from below, has no strike, has north at the top, and ignores `--facing`, so its side is always said to be assumed.

### The map
- The map's left and right are level, and its top is up the face. Depth is measured at right angles to the plane, and is positive toward the open air. The scale bar measures along the plane.
- Of several points at the same place on the map, to the micrometre, only the outermost is a vertex.
- The levels, their limit, the tints and the map's extent go by what's mapped. A level that only touches a summit, or the deepest point, has no line, but is listed and counts toward the limit.
- Where it makes the map smaller, the tints run across the holes, which are then painted white. So removing that white in an editor shows tints there, which mean nothing.
- A heading that would reach the north mark is set in smaller type. A file name that wouldn't fit at 14 pixels also loses its middle to "…". The SVG's own title keeps the whole name.

### Saving
- The mesh's format goes by the name that's given, and not by where a link leads. So `/dev/stdout` gets an OBJ.
- An STL is little-endian, and its heading is `relief mesh, unit m`, with the unit in use, padded with spaces to 80 bytes. Its corners are rounded to the nearest 32-bit floats, and points that no triangle uses aren't judged for damage. The summary's `mesh:` line ends in ", saved as STL".
- An STL's normal has length 1, is at right angles to the corners as they're written, and is on the open-air side, even for a sliver that was turned over. A sliver that was flattened has the normal that it had before rounding.
- The map and the mesh are each saved whole or not at all, and the mesh goes first. A run that's killed while it saves may leave a hidden file beside the output, whose name ends in `.saving~`.
- A run is refused if the map and the mesh would share a file or a pipe, or if the map would be printed into the scan. If one output's name is a link to the other, which doesn't exist yet, the mesh is saved and the map is refused.
- If standard error is redirected to the scan, the run ends with exit code 2 and no message, unless the command line itself can't be read. But `> SCAN` has the shell empty the scan before the program starts, which it can't prevent.
