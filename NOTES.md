# Notes

## Rules that must always hold
They hold for a file of one page or of many, and after an append.

1. Every pixel of my drawing comes back exactly, including specks and lettering that no stroke explains. Pages come back in the same order, each with its own resolution and orientation, and those that I append come after all the old ones.
2. My file is never larger than the same coder would make it with no strokes at all.
3. A stroke is kept only when its estimated saving exceeds its description.
4. A damaged packed file is refused, and so is the whole of a TIFF that has one bad page. Neither turns into a wrong drawing or crashes the command. No pixel is guessed, and no TIFF hangs `pack`.
5. A file that I pack today unpacks the same on any machine, because unpacking uses only integers.
6. A ruled drawing comes out much smaller than run coding makes it, and blank paper takes almost no time. That includes fine squared paper, and dashed shading within README.md's limits.
7. A command that fails leaves my files as they were. Once its command line has been read, it doesn't even print a complaint into its input, or into the case that it appends to.
8. A file that `pack` wrote unpacks with the same memory. A valid file is refused for memory only if the work would take over half of it.
9. A second picture isn't silently lost. A PBM is refused if anything but whitespace follows its last pixel, though a plain one may end with comments. A TIFF is refused if another drawing begins right after its last used byte, apart from zero bytes and whitespace, or if a page has tag 330, whatever the tag holds.

## Other rules

Drawings
- A drawing's width and height are each from 1 to 2,147,483,647, as in Netpbm. There's no other limit, so a small file may describe a huge blank sheet.
- A PBM's comments, and the spare bits at the end of its rows, aren't kept.
- `pack` refuses a drawing, with exit code 2, if its file's size or time changes while it's being read.

TIFF files
- A page is "damaged" if it doesn't say whether zero is white, or how long its strips are, or if a tag that's needed has two values or one that means nothing. So is a PackBits run that goes on into the next row, and an empty Group 4 run anywhere but at either end of a row. A strip that's needed has to be wholly in the file, and whatever follows its last row is ignored.
- A page with a palette is "unsupported", as is one that uses Group 4's uncompressed mode.
- In finding where a TIFF ends, a value or a spare strip that runs out of the file isn't counted, and nor is a value of an unknown type. Other spare strips, which a page lists and doesn't need, do count, until the pages have listed more strips than the file has bytes.
- Pages and strips may share their data, so a small TIFF can take as long to pack as the large one that it stands for. Directories that overlap are "damaged" once they add up to more than the file.
- A page with no orientation has orientation 1. Any other 16-bit value is carried along unread. Fractions are kept as they were written, and only `info` reduces them.
- A TIFF that's written is at most 4,294,967,295 bytes.

Memory
- `unpack` and `redraw` give a page a trial if its header allows it to need over half of the memory. They refuse the file if the trial asks for over two thirds, counting the file itself, and the runtime's own report then comes before the message. A page that passes is unpacked on one core. `pack` makes both trials of every such page in its result, old or new, however long that takes.
- A TIFF's page that might need over half of the memory that the files leave free is packed on one core, and refused if that asks for over two thirds of it. The packing of a PBM has no such limit.
- A TIFF's page is refused untried, even if it's blank, when at a bit a pixel it's larger than both the memory and 4 GiB.
- The memory is the machine's or the container's. `STET_MEMORY` can lower it, but can't raise it.

Packed files and outputs
- The checksum catches accidents, and not forgery. A forged file may unpack to some other drawing, or be refused after some rows have gone to standard output. `info` decodes no pixels, and `--append` may carry a forged page along unread.
- An output that's also the input is refused with exit code 2, even through a link or a redirection. That can't be seen through a pipe, as in `cat a | ruled redraw - a`.
- A command that's killed may leave a hidden file ending in `.saving~` beside the output. The next run with that output removes it.

Appending
- `pack --append sheet -` counts standard output as its case, and so does any other name for standard output. So if standard error leads to the same file, as with `> log 2>&1`, it exits with 2 and prints nothing.
- An empty case is refused with exit code 1, and one that's named by a descriptor, such as /dev/fd/3, with 2.
- A link that leads to nothing is taken as a case that doesn't exist, and the file that it names is created.
- The whole file is replaced, so another hard link to it keeps just the old pages.

Strokes
- A stroke's saving is estimated from short trials along it, each stroke by itself. Its description is what it takes in the file, after the strokes that were kept before it. So like strokes that would only pay together are all dropped, while the lines of a hatch needn't each pay.
- Strokes are looked for in ink up to 60 pixels wide, in drawings at least 16 pixels each way. One has to be at least 80 long, or 12 in a hatch, and one that runs less than 5 pixels from another may be missed. A hatch has to start with three evenly spaced lines, and one whose lines are more than 128 pixels apart may be kept as separate lines. These only affect the size.
- `redraw` draws strokes as the file's format does. The second and third cut their ends square to a row or a column.
