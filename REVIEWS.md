# Reviews

## 2027-01-07, at f1258d1
Two bugs were found. Neither is in the STL.

### Bugs, worst first
**1. In a tab-separated file, an empty coordinate is filled from the next column, without a word.**

    printf 'x\ty\tz\tintensity\n-1\t10\t0\t7\n1\t10\t0\t7\n1\t10\t2\t7\n-1\t10\t2\t7\n0\t\t1\t7\n' > tmp/wall.tsv
    tmp/main tmp/wall.tsv 100 --facing 180 -o tmp/wall.svg --mesh tmp/wall.obj

- Right answer: exit code 1 and `line 6: expected three numbers`, as for the same file with commas. Line 6 has no north, and NOTES.md says that a line that isn't a point stops the run. It also counts an empty name between tabs as a column of the header. A spreadsheet writes a missing value this way.
- What it did: exit code 0 and no warning. It made up the point (0, 1, 7) from east, up and the intensity, and put it in the OBJ. The upright wall came out as `dip 34.8° N`, overhanging by 55.2°.
- One such line spoils a large scan too. I wrote the example crag with tabs and a fourth column of 200, and emptied the up of line 5000. Its dip went from 82.1° to 83.4°, and its furthest bulge from 0.7 m to 23 m. With three empty coordinates before a colour, as for a missed return, the colour was mapped as a point.

**2. If `--max-gap` leaves many small holes, the map takes minutes and gigabytes.**

    python3 -c 'import random as r,math as m;r.seed(1)
    for _ in range(2000000):x=r.uniform(-9,9);z=r.uniform(0,12);print("%.4f %.4f %.4f"%(x,25+.7*m.sin(x/2)*m.cos(z/3),z))' > tmp/uneven.xyz
    tmp/main tmp/uneven.xyz 2 --max-gap 20 | wc -c

This is a smooth face of 18 by 12 m, with unevenly placed points about 10 mm apart. That `--max-gap` keeps 82% of its triangles.

| Interval | Without `--max-gap` | With `--max-gap 20` | Contour lines in that map |
|-|-|-|-|
| 50 | 3 s, 5 MB | 12 s, 215 MB | 2 MB |
| 5 | 4 s, 52 MB | 84 s, 1.9 GB | 21 MB |
| 2 | 6 s, 129 MB | 211 s, 4.6 GB | 52 MB |

- Right answer: a run of seconds, and a map about the size of its contours and one drawing of its holes. The options are within every limit, there are fewer contours than without `--max-gap`, and README.md says that two million points take about 3 seconds.
- What it did: the table's third column, with exit code 0 and no warning. README.md's suggestion of four times the spacing avoids it here (4 s and 57 MB at an interval of 5), but nothing says that twice the spacing costs this much.

### For the owner to decide
README.md or NOTES.md allows each of these, but each could hurt a user.
- **Some scans can't be saved as STL.** The crag on a map grid is refused. So is the crag of 500,000 points when it's moved 60 m west and 60 m north, for one thin triangle, though no coordinate is over 86 m. Moved by 50 m each way, it's saved. Both refusals were clear, and this is NOTES.md's open question.
- **An STL's slivers can be wound against their own normals.** A gridded upright wall of 40,000 points, 10 m from the origin, had 92 such triangles, and 29 with `--max-gap 400`. They're at most 2 micrometres wide on the map, but they stand on edge, and on a leaning wall one had an area of 0.12 m². Software that goes by the corners' order may report flipped faces. I had none to try.
- **A header in the wrong order is missed** if it's a comment, as in `//Y,X,Z` or `# north east up`, or if its names carry a unit without brackets, as in `Northing_m,Easting_m,Elev_m`. A wall that faces south was mapped as facing west. So is an unnamed first column: with `"x" "y" "z"` over rows of a row number and three coordinates, an upright wall dipped at 5.8°. Each had exit code 0.
- **One `0 0 0` in a scan on a map grid** turned the dip of a crag of 500,000 points from 82.1° to 20.8°, with no warning of it. `--strays 100` mended it.
- **A flake with scanned wall behind it** gave 94 separate lines at each level, where it should have one.
- **A file with no count that's cut in a line's last number** is mapped as if it were whole, with that number shortened.

### What else was tried, and was right
- 10,000 generated rocks, each run for OBJ and for STL, and read back in Python: grids, circles and random points, with copies, in every unit, from 0.1 mm to 10,000 km across, upright, level and overhanging, and with cleaning. None panicked. Every SVG parsed, every OBJ vertex was within 0.01 mm, and every STL had the OBJ's triangles and map, and normals of length 1. A few edge-on slivers had normals that weren't at right angles to the written corners, as NOTES.md allows.
- Some fifty STLs of 20,000 to two million points, up to 80 m from the origin. None was refused.
- Byte-order marks, CR LF, counts, two scans in one file, quotes, `nan`, decimal commas, NUL bytes, an empty file, and the program's own OBJ, STL and SVG as input.
- The scan as an output, by a link and through standard input; a full disk; a missing folder; a kill during an STL's save, which left the old file whole; and file names with control characters, markup and bad UTF-8.
- The largest lengths that the options take, and a million points on a circle or on two lines.
- README.md's raw example, whose map I looked at in a browser.

### What's called proved
README.md said it's proved that no map is drawn if the mesh can't be saved. That holds for a refused STL, but not for a failed write. In a scratch copy, I made `save_mesh` ignore a failed write, and all the claims of `save_mesh` and `run` were still proved. The program itself is right, and tests cover it. README.md is corrected.

## 2027-01-07, second review, at 6055bd0
One bug was found. It's close to the first review's bug 1, but has no empty column. The code hasn't changed since that review, so its two bugs are still open.

### Bug
**In a tab-separated file, a number with a space between its thousands is read as two coordinates.**

    printf 'x\ty\tz\n-900\t800\t0\n900\t800\t0\n900\t800\t2 000\n-900\t800\t2 000\n0\t700\t1 000\n' > tmp/wall.tsv
    tmp/main tmp/wall.tsv 20 --units mm --facing 180 -o tmp/wall.svg --mesh tmp/wall.obj

- Right answer: exit code 1 and `line 4: expected three numbers`, as for the same file with semicolons, or with no-break spaces. NOTES.md says that a line's separator is the one after its first word, which is a tab here, and that a line that isn't a point stops the run. Without the spaces, this is an upright wall 2 m high.
- What it did: exit code 0. It read `2 000` as 2 and `1 000` as 1, put those heights in the OBJ, and mapped the wall as level ground: `no strike, dip 0.0°`. Its only warning was about the open side.
- The example crag, written this way in millimetres, dipped at 46.2° W and not 82.1° SE, with no warning at all. There the first number has a space too, as in `-24 048`, so NOTES.md's rule for the separator allows the wrong reading.

### For the owner to decide
README.md or NOTES.md allows each of these, or doesn't speak of it, but each could hurt a user. The exit code was 0 unless I say otherwise.
- **One comma in a tab-separated header hides a wrong order.** With the columns `Northing`, `Easting`, `Elevation` and `R,G,B`, the crag was mapped as facing 315.9° and not 134.1°. With `RGB`, the file is refused. The reverse happens too: `"Easting, m","Northing, m","Height, m"` is in the right order, but is refused for its order, with exit code 1.
- **A header's unit is ignored.** Under `X (ft),Y (ft),Z (ft)`, without `--units ft`, the crag's 0.7 m bulge was 2.3 m. Under `longitude,latitude,height`, it was upright and had no relief.
- **Numbers that aren't points are mapped as points.** A header of `0,1,2`, as pandas writes for unnamed columns, turned the dip of the crag on a map grid to 26.0°. Decimal commas in a comma-separated file, which NOTES.md mentions, turned it to 46.2°.
- **Joining two scans can lose points.** Where the second half of the crag had lines that end in CR alone, 10,177 of its 10,178 points were dropped as further columns. Where the first file lacks its last newline, the two lines at the join become one wrong point.
- **Only exactly level ground counts as level.** NOTES.md says that level ground has no strike, has north at the top and ignores `--facing`. With one corner of a 20 m square raised by 1 mm, it had `strike 045.0°, dip 0.0°`, and `--facing 0` drew its mound as a pit, "overhanging" by 90.0°, with no warning. Any real scan of a floor or roof will be tilted by its noise.
- **A flat wall's map is nearly black.** The plane runs through the noise, so the heavy contour at 0 is everywhere, whatever the interval. Two million points with 3 mm of noise, at an interval of 50, took 16 s and gave 83 MB, which a browser took 49 s to draw. With README.md's advice for `--thin`, it was still a maze of lines.

### What else was tried, and was right
- 4,000 generated rocks with a known plane, in every unit and on a map grid, with many vertices exactly at a level, doubled places, holes, `--max-gap` and `--thin`. Of those, 157 had no points or no triangle. In the rest, the strike, dip, levels and vertices matched a model in Python, and so did the tint at 60 places on each map. Adding far points and cropping them changed neither the map nor the triangles.
- About 50 ways to name the files and order the options, including `..` through a link, trailing slashes, descriptors, named pipes, closed streams and a name of 255 bytes. None touched the scan. Eight runs at once, saving to the same names, left an SVG that parsed and no hidden file.
- UTF-16, Latin-1, spreadsheet leftovers, odd forms of numbers, and odd values of each option.
- Two million points as a scanner's fan, profiles, a spiral, a corner, a 5 km cliff and mostly copies, with `--strays` from 0.001 to 100,000, `--thin` from 0.001 to 5,000, and 2,000 boxes. Only maps with hundreds of megabytes of contours took over 20 s. The slowest, at 72 s, was a small face on a map grid with one `0 0 0`, which `--strays` mended.
- Maps of long, tall, huge and ringed faces, which I looked at in a browser.

As the issue asked, I didn't check again what README.md calls proved.
