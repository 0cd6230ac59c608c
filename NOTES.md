# Notes

## Open questions about the spec
- **What is "the stated tolerance"?** The spec gives no number. The program states 0.01 mm, which is far finer than a scanner measures.
- **Which side of the plane is the open air?** Points alone don't say, and the wrong side mirrors the map and swaps bulges with hollows. `--facing` settles it. Without that, it's the side that the origin is on, since a scanner stands at the origin of its own coordinates. If the origin is over 10 km away, or no further from the plane than the rock's own relief, it's the upper side, and the program warns that it guessed.
- **What is a point file?** It's taken to be text, with east, north and up on each line, in metres unless `--units` says otherwise.

## Rules that must always hold
1. Every triangle has three different corners, and each is one of my points.
2. No two triangles overlap on the map.
3. Every contour level is a whole multiple of my interval. The levels are listed in increasing order, and none is repeated or missed.
4. Every vertex, turned back into my coordinates, is within 0.01 mm of the point that I scanned, so that point lies on its triangles within 0.01 mm.
5. A contour runs where the rock is at that depth, and nowhere else.
6. The map shows the face as I see it when I stand before it, with bulges as bulges, and with its true strike and dip.
7. My scan is never overwritten.
