# Notes

## Open questions
- Does memory that's asked for and never used count as taken? The trial of a file can only count what's asked for, so it allows two thirds of the memory and not half. That covered every file that was tried in the second and third formats. But the first format's reader asks for about 4.4 bytes for each pixel of width, and may use a sixth of that. So a first-format drawing that's over 2 million pixels wide can be refused while it would use under half. A larger `STET_MEMORY` unpacks it.

## Rules that must always hold
1. Every pixel of my drawing comes back exactly, including specks and lettering that no stroke explains.
2. My file is never larger than the same coder would make it with no strokes at all.
3. A stroke is kept only when its estimated saving exceeds its description.
4. A damaged file is refused. It never turns into a wrong drawing, and never crashes the command.
5. A file that I pack today unpacks the same on any machine, because unpacking uses only integers.
6. A ruled drawing comes out much smaller than run coding makes it, and blank paper takes almost no time.
7. A command that fails leaves my files as they were.
8. A file that `pack` wrote unpacks with the same memory. A valid file is refused for memory only if the work would take over half of it.

## Other rules
- A drawing's width and height are each from 1 to 2,147,483,647, as in Netpbm. There's no other limit, so a small file may describe a huge blank sheet.
- A PBM's comments, and the spare bits at the end of its rows, aren't kept.
- A PBM that has anything but whitespace after its last pixel, such as a second picture, is refused, so that nothing is silently lost. A plain one may also end with comments.
- `unpack` and `redraw` refuse a file, with exit code 1, if its header allows it to need over half of the memory and a trial asks for over two thirds, counting the file itself. The runtime's own report comes before the message. The memory is the machine's or the container's, unless `STET_MEMORY` gives another amount, as in `STET_MEMORY=64G`. A file that passes the trial is then unpacked on one core.
- `pack` makes the same two trials of its file, and if either fails, it exits with 1 and writes nothing. `STET_MEMORY` doesn't limit the packing itself.
- `pack` refuses a drawing, with exit code 2, if its file's size or time changes while it's being read.
- An existing output file is replaced, unless it's the input. That's refused with exit code 2, even through a link or a redirection. It can't be seen through a pipe, as in `cat a | ruled redraw - a`.
- A command that's killed may leave a hidden file ending in `.saving~` beside the output. The next run with that output removes it.
- A stroke's saving is estimated from short trials along it, each stroke by itself. Its description is what it takes in the file, after the strokes that were kept before it. So like strokes that would only pay together are all dropped.
- A hatch pays as a whole, and its lines needn't each pay. Before it's judged, it loses each line that wouldn't pay even if all the proposed lines were kept.
- Strokes are looked for in ink up to 60 pixels wide, in drawings at least 16 pixels each way. One has to be at least 80 long, or 12 in a hatch, and one that runs less than 5 pixels from another may be missed. A hatch has to start with three evenly spaced lines, and one whose lines are more than 128 pixels apart may be kept as separate lines. These only affect the size.
- `redraw` draws strokes as the file's format does. The second and third cut their ends square to a row or a column.
- The checksum catches accidents, and not forgery. A forged file may unpack to some other drawing, or be refused after some rows have gone to standard output.
