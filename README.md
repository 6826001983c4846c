# ruled

`ruled` packs black-and-white technical drawings into small files, and gives every pixel back. It's made for an office that keeps large drawings of ruled lines, circles and evenly spaced shading, such as a patent illustrator's. It reads PBM pictures, raw or plain, and TIFF files with all their pages.

It looks in a drawing for *strokes*, which are lines, arcs and *hatches* of evenly spaced lines. It records the strokes that pay for themselves, redraws them, and uses that redrawing to predict the real pixels. Specks and lettering that no stroke explains take more room, but they come back too.

## Running it

These commands build the program, make up a patent sheet, pack it, and check that it comes back. Run them in this folder. They need Stet and Python 3.

    stet build -o ruled
    python3 test/sheet.py scanned 1 > sheet.pbm
    ./ruled pack sheet.pbm sheet.rdc
    ./ruled unpack sheet.rdc restored.pbm
    cmp sheet.pbm restored.pbm

`redraw` shows just the strokes that were kept, and `--no-strokes` shows what the sheet would take without them. Any file can be given as `-`, for standard input or output.

    ./ruled redraw sheet.rdc strokes.pbm
    ./ruled pack --no-strokes sheet.pbm - | wc -c

A packed file can hold many pages, such as all the sheets of one patent, and is then called a *case*. You get one by packing a TIFF, or by adding to a packed file with `--append`. These commands make a case of two sheets, list it, and take out first one page and then both.

    python3 test/sheet.py clean 2 > second.pbm
    ./ruled pack sheet.pbm case.rdc
    ./ruled pack --append second.pbm case.rdc
    ./ruled info case.rdc
    ./ruled unpack --page 2 case.rdc page.pbm
    ./ruled unpack case.rdc case.tif
    ./ruled pack case.tif again.rdc

`info` prints each page's number, width and height. If the page has a resolution, that follows, across and then down, with `inch`, `cm` or `none`, as in `2 2480 3508 11811/100 118 cm`. `--page` decodes only the page that it names.

`unpack` and `redraw` write a TIFF if they're given `--tiff`, or if the output's name ends in .tif or .tiff, in capitals or not. That works for any packed file. The TIFF is little-endian Group 4, with zero as white and one strip a page. Otherwise they write a PBM, which holds one page.

The command exits with 1 if its input isn't a valid drawing or packed file, or would need too much memory, or if a TIFF that it writes would pass 4 GB. It exits with 2 for a wrong command line, a page that isn't there, a PBM of several pages, or a file that it can't read or write.

## Warnings and limits

NOTES.md has the rules that must always hold, and the finer points that aren't given here.

### Your files

- **An output file that exists is replaced.** So if you forget `--append`, the case is replaced by the new drawing, and its old pages are gone.
- **One damaged bit refuses a whole case.** Even `--page` and `info` refuse it, whichever page the damage is in, so keep a second copy.
- If standard error leads to an ordinary file that's the command's input, or the case that it appends to, the command exits with 2, prints nothing and changes nothing. That goes for links and standard input too. **It can't know about any other file, or any at all on a wrong command line,** so a message may still land in one of those, and spoil it.

### Reading a drawing

- A raw PBM's header ends at one whitespace byte. **A Windows line end there can shift its rows without warning,** because its second byte is read as pixels.
- `pack` knows a TIFF by its first bytes. It reads either byte order, and pages of one bit a pixel. They may be in any number of strips and either fill order, have zero as white or black, and be uncompressed, PackBits or Group 4.
- One bad page refuses the whole TIFF. The message names the page, and says "damaged", "memory" or "unsupported". Gray, color, tiles, other compressions, child directories and BigTIFF are unsupported. A page has a child directory if it has tag 330, which can lead to another picture, so it's refused even if that's only a thumbnail.
- Each page keeps its pixels, its orientation and its resolution. **All other tags are dropped,** such as descriptions, dates and page names. A thumbnail that's stored as a page stays a page, and page numbers in tags don't order the pages, which keep the order that the TIFF stores them in.
- The orientation never turns the pixels. The resolution is two exact fractions and a unit, which is inches if it isn't given. A page has no resolution if either fraction is missing or has a zero, or if it came from a PBM.
- A TIFF that's followed by another drawing is refused, as having "more after" its last page. Since a TIFF may have unused bytes, `pack` looks in just one place. That's past the last byte that the pages' directories, strips and tag values use, and past any zero bytes and whitespace. It refuses the file if what's left begins with a TIFF's or BigTIFF's four bytes, or with `P1` or `P4` and whitespace. **Any other ending is dropped without warning, even if a drawing comes later in it,** as when the first TIFF ends with unused text or with an Exif directory.

### Appending

- The new pages go after the old ones, which are copied as they are, so `--no-strokes` only affects the new ones. A page that's already there is added again.
- If the case doesn't exist, it's written just as it would be without `--append`. If it isn't a packed file, or is damaged, the command exits with 1. If it's standard output, or anything else but an ordinary file or a link to one, the command exits with 2.
- **Run only one append to a file at a time.** There's no lock, so if two overlap, both may succeed and the pages of one be lost. Reading the file meanwhile is safe.
- An append that's killed, or whose disk fails, leaves all of the new pages or none, so look at `info` before you repeat it.
- The case is written afresh, which takes twice its size in memory, and room for a second copy on the disk.

### Memory

- A few bytes can describe an enormous picture. So a packed page that might need over half of the memory is first tried under a limit, and refused if it goes over. `pack` tries its own result in the same way, and writes nothing if that fails. A TIFF's page that might need much memory is also packed under a limit.
- The memory is the machine's or the container's. A setting such as `STET_MEMORY=128M` can lower it, but **a larger setting can't raise it.** A file that's refused with no setting needs a larger machine or container. `STET_MEMORY=0` turns the trials off, and then nothing stops a file from using up the memory.
- Packing an A0 sheet at 600 dots an inch takes about 50 MB, and unpacking it takes 18 MB. A plain PBM, or one from a pipe, is also held whole while it's read.
- Pages are worked on one at a time. Besides one page, memory holds the input, the output, and a few hundred bytes for each page. A TIFF that's being written is only held up to an eighth of the memory, and its pages beyond that take twice as long.
- An append tries the old pages too, if they might need over half of the memory. For A4 sheets at 600 dots an inch, that's with less than about 256 MB, and **an append can then take most of the time of packing the case.** With `STET_MEMORY=128M`, it has taken 40 to 60%.

### Older files

The way that a drawing is packed has changed twice, so there are three *formats*. The program writes the third, and unpacks and appends to all three. A drawing in the first format that's over 2 million pixels wide may be refused unless there's more memory than it will use.

### What packs less well

- Hatching is looked for at any angle if its lines are at least 5 pixels apart, measured square to them from middle to middle. That's 0.4 mm at 300 dots an inch. Finer hatching may be taken for a halftone, and get no strokes.
- In a band of rows that's mostly fine hatching or halftone, a line has to run for 32 pixels somewhere with nothing crossing it but nearly level or upright lines. So squared paper is found, but fine cross-hatching at a slant is only found in part.
- Hatching whose pixels repeat exactly, as at 45 degrees, takes a few hundred bytes, which can be two or three times what the first format took.
- **Level dashes under 12 pixels long may take more than run coding does,** which is to record the length of each run of black or white. So may those with gaps under 5 pixels, or whose rows don't line up again after three or fewer. Dashes that are one pixel thick and under 20 long may only come about level with it.

## Sizes and speed

All of these sheets are made up, and no real scans have been measured. "Runs" is the best that run coding could do with a fixed code for each color. The first sheets are at 600 dots an inch, and come from test/sheet.py. The times are on four cores of a shared machine, and include syncing the output.

| Sheet | Runs | No strokes | Packed | To pack | To unpack |
|-|-:|-:|-:|-:|-:|
| A4, clean | 210 KB | 24 KB | 9 KB | 23 ms | 11 ms |
| A4, askew with ragged edges | 279 KB | 72 KB | 49 KB | 32 ms | 14 ms |
| A0, askew with ragged edges | | 699 KB | 589 KB | 0.4 s | 0.15 s |
| A0, blank | | 23 bytes | 23 bytes | 7 ms | 0.02 s |

A case takes what its pages do by themselves, plus 27 bytes a page and 8 more. A TIFF of a hundred A4 sheets takes about as long each way as they do separately, or up to 1.8 times as long if they're all noise or fine hatching. Adding a sheet to a hundred takes about a fiftieth of the time that packing the hundred does.

On a mixed load, the third format takes about twice as long as the second to pack and to unpack, and its files are 3.6% smaller. `python3 slow/load.py FOLDER ./ruled` makes that load and times it. Ruled work gains much more, as these A4 sheets from test/families.py and test/fine_work.py show. Their sizes are in bytes.

| Sheet | No strokes | Packed | In the second format | In the first |
|-|-:|-:|-:|-:|
| Long one-pixel lines | 13,565 | 831 | 1,866 | 985 |
| Round patches of hatching | 33,093 | 2,359 | 6,601 | 3,249 |
| One-pixel circles | 21,745 | 1,429 | 7,671 | 1,661 |
| Hatching 5.5 pixels apart | 34,069 | 472 | 34,069 | 1,782 |
| Hatching 7.2 pixels apart | 26,589 | 494 | 26,589 | 837 |
| Level and upright rules | 1,517 | 491 | 511 | 512 |
| Ragged dashes | 21,381 | 19,382 | 21,381 | 17,265 |
| Loose stipple | 46,393 | 46,393 | 46,393 | 41,413 |
| Clean lettering | 14,953 | 14,953 | 14,953 | 30,428 |

Run coding is at its best on squared paper and level dashes. These sheets are A4 at 300 dots an inch, and come from test/against_runs.py.

| Sheet | Runs | Packed |
|-|-:|-:|
| Squares of 12 pixels | 7,561 | 115 |
| Squares of 10 pixels, 0.3 degrees askew | 20,260 | 1,658 |
| Squares of 6 pixels, 0.3 degrees askew | 24,229 | 4,763 |
| Shading for a liquid, with dashes of 36 pixels | 2,036 | 661 |
| The same at exact millimeters | 4,249 | 955 |

## What's proved, and what's only tested

`stet prove --thorough` checks the proofs, and `stet test --thorough --scripts` runs the tests.

### Checked on every run

That every pixel comes back isn't proved, but it's checked each time that you pack. `pack` unpacks its own result with the code that `unpack` uses, and stops without writing unless two things hold. The result has to cover the drawing from top to bottom, and decode to exactly the pixels that are in memory. And the rows that would be written have to have the same CRC-64 as the input's rows, which was taken as they were read.

It's proved that packing returns only a file that has passed this check, and that passing means the first of those two things. The comparison of CRCs is only tested, as is the fact that no drawing fails the check. The check can't see a slip in parsing a PBM's header or a plain one's digits, in choosing which bytes of a file to read, or in writing the output's header, so those are only tested too.

Each page of a TIFF gets the same check, against its rows as they were decoded. Every case is then read back before it's written, and has to have the same packed pages and tags in the same order. Neither check can see a slip in reading or writing the TIFF itself.

### Proved

Each rule is proved of the step that does the job. That the command hands each step the right data and options, and reads and writes the right files, is only tested. No proof covers running out of memory or time.

- A packed drawing or page is never larger than the same coder makes with no strokes, provided that coding it each way would finish. It has the chosen strokes exactly when they make it smaller.
- A stroke that was found is chosen exactly when its estimated saving exceeds the price of describing it, after those already chosen. A hatch counts as one stroke, and first loses any lines that wouldn't pay even if every stroke were kept. How good the estimates are, and that the price is what the file really spends, is only tested.
- A packed TIFF is exactly 27 bytes a page, and 8 more, larger than its packed pages. An append's result is at most 40 bytes a page larger than its packed pages. That a page packs to the same bytes as its PBM is only tested.
- Packing a TIFF makes as many pages as were found in it, with their resolutions and orientations in the same order. That every page is found, and that its pixels stay with its tags, is only tested.
- An append saves just the file's old pages and then all the new ones, in order, each with its resolution and orientation. The proof relies on reading the result back, which is done on every run.
- `--page` picks the page with that number, and refuses just the numbers that the file doesn't have.
- A packed file whose checksum is wrong is refused, and is never added to.
- `pack`, with `--append` or without, writes nothing until the memory checks of `unpack` and `redraw` have been run and passed. That those commands then accept the file, given the same memory, is only tested. The estimates that pick which pages get a trial aren't proved.
- Once the command line has been read, no work is begun and no complaint is made until standard error has passed a check. That the check finds just the input and the case is only tested.
- No input can crash the reading of a PBM or a TIFF, and finding and decoding a TIFF's pages always ends. That the right pixels and tags are read, and that the rest of `pack` can't crash, is only tested.
- No file can crash `unpack`, `redraw` or `info`, in any format, even if it's forged and has a right checksum.

### Only tested

- The redrawing agrees with plain geometry, and lines, arcs and hatches are found.
- Files are much smaller than run coding makes them, on nine families of sheets, and none of those grows unnoticed (test/sizes.py). Blank paper is skipped quickly (test/largest.py).
- Fourteen sheets of ruled work with other angles, radii and pens are each at most a third larger than in the first format (test/ruled_work.py). Fine hatching is found, and halftones and noise are no larger than in the second (test/fine_work.py).
- Squared paper with lines 6 to 14 pixels apart, level or 0.3 degrees askew, takes at most a quarter of what run coding does, and the two shadings for a liquid take at most half. Twenty-eight other shadings are tried too (test/against_runs.py).
- With little memory, `pack` refuses just the drawings that `unpack` or `redraw` would, and they refuse none that takes half of it or less. That's tried on seven shapes of drawing (test/memory.py).
- The time grows about as fast as the drawing does, for seven patterns of rules (test/growth.py).
- TIFFs that libtiff writes are read exactly, and it reads back the same pages, whose Group 4 is the same as its own (test/libtiff.py, which is skipped if libtiff isn't installed).
- A TIFF is refused if a drawing follows it, whichever of its parts comes last, or if a page has a child directory (src/tiff.tests).
- Broken and enormous TIFFs are refused (test/broken_tiffs.py). A hundred sheets take at most twice the processor time that they do separately, and little memory (test/many_pages.py). Nothing is written of a TIFF that would pass 4 GB (slow/four_gigabytes.py, which is run by hand).
- Pages of every format keep their pixels, strokes and tags through an append, which refuses pipes and devices, and a result that wouldn't unpack with the same memory (test/append.py). Adding a sheet to a hundred takes under a tenth of the processor time that packing them does (test/many_pages.py).
- Old files still unpack, and are redrawn as they were. Seven files pin each format, with whole sheets, halftones, odd shapes and stray strokes, and one pins a packed TIFF (test/formats.py and src/archive.tests).
- Unpacking uses only integers. A script looks for floating point in the source of each module that it uses (test/integers.py).
- A forged file that describes an enormous picture is refused, and leaves the output as it was (test/forged.py).
- No command writes to its input, or complains into it or into its case, even through a link or a redirection (test/same_file.py). A drawing that's overwritten while it's read is refused, if its size or time shows that.
- A command that fails, or is killed, leaves the old output file or the new one.

## Where things are

A sheet is divided into bands of rows, so that all cores can work on it. In each band, the strokes are redrawn in integers, and the real pixels are range-coded with the redrawing and their neighbors as context. The pixels along each stroke's borders and at its ends come first, and then the outlines of whatever the redrawing still has wrong.

| In src/ | Job |
|-|-|
| main | The command line and the messages |
| command/ | The parts of main that carry out each command, and read and write its files |
| packing, tiff_packing | The steps of packing |
| memory | What's tried under a limit, and what's refused for memory |
| bitmap, pbm, checksums | Pictures |
| tiff, tiff_fields, tiff_ending, tiff_strips, tiff_writer, group4, fax_codes | Reading and writing TIFF |
| traces, following, paper, taken, moments, curves, fitting | Finding lines and arcs |
| hatching, lattice, dashes, ribbons | Grouping lines into hatches, and ordering those lines |
| recovery, rounding, trials, savings | Turning what was found into strokes, and keeping the ones that pay |

The code that finds strokes uses floating point, and can change without affecting old files. **The modules below define the formats,** so a change in what they compute makes old files unreadable.

| In src/ | Job |
|-|-|
| formats, pages, tags, archive, bands, description, numbers, strokes | The bytes of a packed file |
| pieces, strip | Redrawing |
| blocks, third_format_borders, tracks, tips | Coding the pixels along strokes and at their ends |
| second_format_borders | Coding the pixels along strokes in the second format |
| outlines, chains, hunches | Coding the rest |
| prediction, votes, tallies, range_coder, wide_coder | Learning chances, and range coding |
| pixels, canvas, shapes | The first format's pixels, and bands of halftone, noise or specks |

A module's tests are in it or beside it. The scripts in test/ try the built program, which they run through test/program.py, and those in slow/ take too long to run with them.
