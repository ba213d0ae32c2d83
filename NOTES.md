# Notes

## Open questions about the spec
- **Which totals does a write preserve?** A private copy needs a frame, so the host's frames in use can't stay the same. We take it to mean the page totals: every guest keeps its page count, and the host's frames rise by one, or by none if the writer was the last page on its shared frame.
- **Is a frame with one page left still shared?** The spec frees a frame only when it has no pages, so we say yes. The page counts as merged, and the frame counts once, until the page is written, ballooned or merged elsewhere.
- **What if both pages of a merge are already on different shared frames?** Only the second page moves, onto the first one's frame. Moving the other pages of its old frame too would report a saving that the host may not have made.
- **Which guest pays for a shared frame?** None of them. It's charged once, to the host. A guest's report gives its backed pages, which it alone costs, and its merged pages. So a guest whose merged pages are all alone on their frames shows `backed=0`, though only it uses them. The alternative is to count such a page as backed again.
- **Could a log be cut off in the middle of a line?** We accept a last line that has no line break, as hand-written logs often lack one. So if the writer died after `guest web 40` of `guest web 4096`, the totals are wrong and the exit code is 0. The alternative is to refuse such a line.
- **Should a line's length be limited?** It isn't. A wrong file with no line breaks, such as a memory image, takes up to nine times its size in memory, and the error can quote all of it. A limit would also limit guests' names.
- **Should a guest's name be restricted in a log?** It isn't, so two names that differ only in control or invisible characters are two guests that look the same in the report. The alternative is to refuse such names.
- **Should the ledger give memory back when pages become backed again?** It doesn't. After 40 guests each ballooned and deflated 100,000 pages in turn, the command had used 190 MB. Shrinking a guest's table would save that, but make some events slow.

## Rules that must always hold
1. The host frames in use equal the pages backed alone plus the distinct shared frames, so a shared frame is charged once.
2. A shared frame's reference count equals the number of pages that point at it. A frame with no pages is freed, and no page points at a freed frame.
3. A ballooned page holds no frame.
4. No merge, write or balloon event changes a guest's total page count, and each of its pages is counted once: as backed, ballooned or merged.
5. An event changes only the pages that it names, and a refused event changes nothing.
6. After a write, the writer has a frame of its own.

## Other rules
- A guest may have no pages. Guests can't be removed or resized.
- All the guests together may have up to 2^56 pages, so that the totals can't overflow.
- The ledger never sees a page's contents, so it takes the caller's word that merged pages match. They may belong to one guest.
- Merging two pages that already share a frame is accepted, and changes nothing.
- If a merge could be refused for several reasons, a fault in its first page is given before one in its second, and both before their being the same page.
- In the library, a guest's name is any text, and case matters. In a log it's one word, and control characters in it are replaced when it's printed.
- A log's lines end with LF or CR LF. A CR in the middle of a line is refused, even in a comment, since it could hide an event.
- Numbers in a log are plain decimal digits. A comment takes a whole line.
