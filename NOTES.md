# Notes

## Open questions
- Is `pack --append sheet - >> case 2>&1` a wrong command line? The ticket names links and standard input, but not standard output. It's taken as an append to that case, so it exits with 2 and prints nothing. The price is that `> log 2>&1` gets no message either.
- Where does a TIFF end if a dropped tag's value, or a spare strip, runs out of the file? Such a one isn't counted, so it can't hide a drawing that follows. A file that's cut off in a value which begins like a drawing is then refused.

## Rules that must always hold
1. Every pixel of my drawing comes back exactly, including specks and lettering that no stroke explains.
2. My file is never larger than the same coder would make it with no strokes at all.
3. A stroke is kept only when its estimated saving exceeds its description.
4. A damaged file is refused. It never turns into a wrong drawing, and never crashes the command.
5. A file that I pack today unpacks the same on any machine, because unpacking uses only integers.
6. A ruled drawing comes out much smaller than run coding makes it, and blank paper takes almost no time. That includes fine squared paper, and dashed shading within README.md's limits.
7. A command that fails leaves my files as they were.
8. A file that `pack` wrote unpacks with the same memory. A valid file is refused for memory only if the work would take over half of it.
9. A TIFF that `pack` accepts comes back with the same pages in the same order, each with the same pixels, resolution and orientation.
10. No TIFF, however broken, crashes or hangs `pack`. No pixel is guessed, and one bad page refuses the whole file.
11. After an append, the file has all its old pages and then all the new ones, in order, each with its own pixels, resolution and orientation.
12. A TIFF is refused if another drawing begins right after its last used byte, apart from zero bytes and whitespace. So is one with a page that has tag 330, whatever the tag holds.
13. Once its command line has been read, a command prints no complaint into its input, or into the case that it appends to.

Rules 1 to 8 hold for files of many pages too, and for those that were appended to.

## Other rules
- A drawing's width and height are each from 1 to 2,147,483,647, as in Netpbm. There's no other limit, so a small file may describe a huge blank sheet.
- A PBM's comments, and the spare bits at the end of its rows, aren't kept.
- A PBM that has anything but whitespace after its last pixel, such as a second picture, is refused, so that nothing is silently lost. A plain one may also end with comments.
- A TIFF's page is also "damaged" if it doesn't say whether zero is white, or how long its strips are, or if a tag that's needed has two values or one that means nothing. So is a PackBits run that goes on into the next row, and an empty Group 4 run anywhere but at either end of a row. A strip has to be wholly in the file, and whatever follows its last row is ignored.
- In finding where a TIFF ends, a value of an unknown type doesn't count. Strips that a page lists and doesn't need do count, until the pages have listed more strips than the file has bytes.
- A TIFF's page with a palette is "unsupported", as is one that uses Group 4's uncompressed mode.
- A page with no orientation has orientation 1. Any other 16-bit value is carried along unread. Fractions are kept as they were written, and only `info` reduces them.
- A TIFF's page that might need over half of the memory that the files leave free is packed on one core, and refused if that asks for over two thirds of it.
- A TIFF's page is refused for memory, even if it's blank, when at a bit a pixel it's larger than both the memory and 4 GiB. Any other page is judged by what packing it really takes.
- Pages and strips may share their data, so a small TIFF can take as long to pack as the large one that it stands for. Directories that overlap are "damaged" once they add up to more than the file.
- A TIFF that's written is at most 4,294,967,295 bytes, and none of it is written until that's known.
- `--page` and `info` refuse a file whose checksum is wrong, whichever page the damage is in. `info` decodes no pixels.
- `unpack` and `redraw` refuse a file, with exit code 1, if the header of a page that's asked for allows it to need over half of the memory and a trial asks for over two thirds, counting the file itself. The runtime's own report comes before the message. The memory is the machine's or the container's, unless `STET_MEMORY` gives another amount, as in `STET_MEMORY=64G`. A page that passes the trial is then unpacked on one core.
- `pack` makes the same two trials of its file, and if either fails, it exits with 1 and writes nothing. `STET_MEMORY` doesn't limit the packing of a PBM.
- `pack` refuses a drawing, with exit code 2, if its file's size or time changes while it's being read.
- An existing output file is replaced, or with `--append` added to, unless it's the input. That's refused with exit code 2, even through a link or a redirection. It can't be seen through a pipe, as in `cat a | ruled redraw - a`.
- `--append` refuses an empty file, or one whose checksum is wrong, with exit code 1. A forged page under a right checksum may be carried along unread.
- `--append` decodes an old page only if its header allows it to need over half of the memory. It then gets the same trials as a new one, for the sake of rule 8, however long that takes.
- `--append` takes a link that leads to nothing as a PACKED that doesn't exist, and creates the file that it names, as `pack` does.
- `--append` replaces the whole file, as `pack` does, so another hard link to it keeps just the old pages. It takes any name for standard output as `-`, and also exits with 2 for a file that's named by a descriptor, such as /dev/fd/3.
- A command that's killed may leave a hidden file ending in `.saving~` beside the output. The next run with that output removes it.
- A stroke's saving is estimated from short trials along it, each stroke by itself. Its description is what it takes in the file, after the strokes that were kept before it. So like strokes that would only pay together are all dropped.
- A hatch pays as a whole, and its lines needn't each pay. Before it's judged, it loses each line that wouldn't pay even if all the proposed lines were kept.
- Strokes are looked for in ink up to 60 pixels wide, in drawings at least 16 pixels each way. One has to be at least 80 long, or 12 in a hatch, and one that runs less than 5 pixels from another may be missed. A hatch has to start with three evenly spaced lines, and one whose lines are more than 128 pixels apart may be kept as separate lines. These only affect the size.
- `redraw` draws strokes as the file's format does. The second and third cut their ends square to a row or a column.
- The checksum catches accidents, and not forgery. A forged file may unpack to some other drawing, or be refused after some rows have gone to standard output.
