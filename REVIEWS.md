# Reviews

## 2027-01-09, at 6b03afa

One bug was found, which only affects size. No valid drawing lost a pixel, and nothing crashed.

### What was tried
- 14,000 random drawings of lines, arcs, hatching, curves and lettering, some ragged, specked or inverted, were packed and unpacked. A quarter were also redrawn, compared with `--no-strokes` and taken through a TIFF.
- Size and time: 1,440 hatches at all angles, 13 patterns at A4 and at A0, sides of up to 2,147,483,647, and 140,000 pages. Five large drawings were tried at the least `STET_MEMORY` that each command accepts.
- 27,000 TIFFs had a bit flipped or were cut short. Those that `pack` took were compared with libtiff, and differed only where libtiff reported an error.
- Appending: a case piped into itself, links, odd names, closed streams, a limit on file size, 300 kills, and 1,500 damaged cases. Not tried: power cuts, a real limit on memory, and a user without permission to write.

### Bug: level dashed shading packs larger than run coding
The input is a sheet of evenly spaced level dashes, which is how patent drawings show a liquid. It's A4 at 300 dots an inch, with 3 mm dashes in rows 2 mm apart. This script writes it:

    import sys
    ink = lambda x, y: (300 <= x < 2200 and 300 <= y < 3200
                        and y % 24 < 2 and (x + y // 24 % 2 * 24) % 48 < 36)
    sys.stdout.buffer.write(b"P4\n2480 3508\n" + b"".join(
        int("".join("01"[ink(x, y)] for x in range(2480)), 2).to_bytes(310, "big")
        for y in range(3508)))

**The right answer** is a file much smaller than 2,036 bytes. That's what run coding takes by README.md's own measure (`run_coded_size` in test/sheet.py), and SPEC.md and rule 6 in NOTES.md both promise much less for a ruled drawing.

**`pack` wrote 4,101 bytes,** which is twice as much, and kept no stroke. With `x % 12 < 4` as the last condition it wrote 7,729, against 2,600 for runs. The same shading drawn at exact millimeters took 4,737 against 4,636 when level, and 7,457 against 10,792 when 0.3 degrees askew. Upright dashes do well. The measure is a hard one: Group 4 takes 17,036 bytes for the first sheet.

### Gaps for the owner to decide
Each of these was seen, with exit code 0 and no warning. The worst come first.

1. **Should a TIFF with another drawing after it be refused?** `cat a.tif b.tif | ruled pack --append - case.rdc` adds only a.tif's pages, and a PBM after a TIFF is dropped too. Two PBMs in a row are refused "so that nothing is silently lost". TIFF allows unused bytes, so this isn't counted as a bug, but neither README.md nor NOTES.md warns of it.
2. **Should appends take a lock?** Eight at once all succeeded, and the case gained four pages. The ticket allows that, and README.md says so.
3. **Should `pack` replace a case when `--append` is forgotten?** `ruled pack sheet.pbm case.rdc` leaves one page, and the rest are gone. NOTES.md says that an output is replaced. `cat a.rdc | ruled redraw - a.rdc` also destroys a packed drawing, as it warns.
4. **Should a strip with more rows than its page be refused?** An uncompressed page with four rows of data and a height of 2 comes back with two. NOTES.md says that the rest is ignored, so a damaged height silently crops a sheet.
5. **Should an append reach a case's other hard links?** After one, a case had ten pages under one name and nine under the other, as NOTES.md says.
6. **Is it enough to check `info` after a killed append?** Of 225 that were killed, 16 had already added their pages, so a script that retries would add them twice. README.md says so.
7. **Is a slow append with little memory acceptable?** With `STET_MEMORY=128M`, adding an A4 sheet to a hundred took 18 to 44% of the time of packing them, where the ticket asks for under a tenth. With 256M it took 2% or less. This is the first open question in NOTES.md.

## 2027-01-09, at 08a2c13

A second look, where the first didn't go. Two bugs were found: one of size, and a small one in a setting. No valid drawing lost a pixel, and nothing crashed.

### What was tried
- 1.6 million random pages, with strokes at the paper's edges and across strips, nearly flat arcs, fans, uneven hatches and sides of up to 300,000, all passed `pack`'s own check. So did every picture of 15 or 16 pixels, in seven shapes.
- Old versions were built, and each packed 28,000 random drawings: e885395 in the first format, c9e13d0 in the second, and 2f58da8 from before `--append`. Today's program unpacks and redraws them all as they did, and packs to the same bytes as the last.
- Size and time: 18 more patterns at A4 and at A0, and 132 square grids. Ten large drawings were tried for the least `STET_MEMORY` that `unpack`, `redraw` and the packing of a TIFF accept.
- Files and folders that can't be read or written, a full device, named and non-blocking pipes, input that's partly read, names that are long or not UTF-8, misplaced options, one core, and five signals, also during a trial of memory.
- TIFFs with thumbnails, masks, child directories and odd resolutions, and every Group 4 run up to 7,900 long against libtiff. Still not tried: power cuts, and a real limit on memory.

### Bug 1: fine squared paper packs larger than run coding, and 112 times as large as in the first format
The input is a grid of solid ruled lines, as on a graph or in a mesh. It's A4 at 300 dots an inch, with 1 mm squares. This script writes it:

    import sys
    ink = lambda x, y: (300 <= x < 2102 and 300 <= y < 3182
                        and (x % 12 < 2 or y % 12 < 2))
    sys.stdout.buffer.write(b"P4\n2480 3508\n" + b"".join(
        int("".join("01"[ink(x, y)] for x in range(2480)), 2).to_bytes(310, "big")
        for y in range(3508)))

**The right answer** is a file much smaller than 7,561 bytes, which is what run coding takes by README.md's measure. SPEC.md and rule 6 promise that, and the sheet is nothing but two hatches. README.md warns that fine cross-hatching is "found only in part", but not that it may lose to run coding.

**`pack` wrote 12,449 bytes,** and kept no stroke. With other numbers in place of 12:

| Lines apart | Runs | `pack` | In the first format, at e885395 |
|-:|-:|-:|-:|
| 8 | 8,798 | 11,169 | 369 |
| 10 | 7,851 | 14,290 | 116 |
| 12 | 7,561 | 12,449 | 111 |
| 14 | 7,532 | 108 | 155 |

It isn't only exact grids. A full sheet with lines 10 apart and 0.3 degrees askew took 30,180 bytes, against 20,805 for runs and 1,321 in the first format. As before, the measure is a hard one: Group 4 takes 145,313 bytes for the script's sheet.

### Bug 2: `STET_MEMORY` can't raise the memory, though the documents say to use it for that
On a machine with 24 GB, the input is a blank drawing of 2,147,483,647 by 64. It was made by hand, in the form that `pack` gives a blank sheet:

    python3 -c 'import sys, zlib; b = b"RDC3\xff\xff\xff\xff\x07\x40\0\1\0"
    sys.stdout.buffer.write(b + zlib.crc32(b).to_bytes(4, "little"))' > vast.rdc
    STET_MEMORY=64G ruled redraw vast.rdc - | wc -c

**The right answer** is the drawing. It asks for 17 GiB, and NOTES.md says that the memory is the machine's "unless `STET_MEMORY` gives another amount, as in `STET_MEMORY=64G`". README.md gives the same remedy for a file that's refused.

**`redraw` refused it for memory,** and reported a limit of 16,453,109 KB, which is two thirds of the machine's. Few drawings are that large, but the setting doesn't help with gap 2 below either.

### Gaps for the owner to decide
Each of these was seen. The worst come first, and the first review's still stand.

1. **Should one damaged bit cost a whole case?** With a bit flipped in the last of ten pages, `unpack --page 1` and `info` both refuse the file, so no page can be got back. NOTES.md says so, but a case that grows by appends is the only copy of more and more sheets.
2. **May one busy sheet slow every later append, with plenty of memory?** The sheet was a perforated plate, A4 at 1,200 dots an inch, with 87,000 holes drawn 32 pixels wide and 40 apart, each up to a pixel out of place. It unpacks in about 60 MB. With 24 GB and no setting, adding a sheet to a hundred that include it took 1.3 s, or 22% of the time of packing them, where the ticket asks for under a tenth. Without it, that took 0.05 s. Unpacking it took 2.2 s, against 0.4 s with `STET_MEMORY=0`. NOTES.md's first open question allows this, but speaks of memory being short.
3. **Should `pack` warn when a TIFF has more than it keeps?** Each of these gave exit code 0 and no message. A second picture in a child directory (tag 330) is lost. A one-bit thumbnail comes back as an ordinary page. Pages that are stored out of order lose the numbers that gave their order. A page with a resolution across but none down loses it. README.md's rules on tags cover all four, but don't say that a picture can go with a tag.
4. **Should a raw PBM with a Windows line end after its height be refused?** `P4\r\n16 2\r\nabc\x0c` comes back as the bytes `\nabc`, so every row is shifted by eight pixels, without warning. That's how the format reads, and it needs a last byte that looks like whitespace. With a white corner it's refused, as having "more after its last pixel".
5. **Should the refusal to write to a file go into that file?** `ruled info case.rdc >> case.rdc 2>&1` and `ruled pack --append sheet.pbm - >> case.rdc 2>&1` are refused, but the message is added to the case, which is then "damaged" as in gap 1. Most commands would do the same, but rule 7 and README.md's "even through a link or a redirection" promise more.
6. **Should there be a limit on what a tiny TIFF can stand for?** One of 5,498 bytes, with five huge blank pages that share a strip, took 25 s to pack. Each further page adds about 100 bytes and 5 s. NOTES.md says so, but rule 10 says that no TIFF hangs `pack`.
