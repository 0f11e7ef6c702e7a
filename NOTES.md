# Notes

## Open questions about the spec
None.

## Rules that must always hold
1. Weaving my views back together gives me every pixel of the complete clusters, exactly.
2. A view that the white picture shows to be too dark has no effect on my refocused picture, and
   every other view is used.
3. No focus that was tried is sharper in my area than the one I got, and my picture is made at that
   focus.
4. I get my camera's real spacing and offset, even with the stripes, side light and borders that
   README.md allows. If the white picture shows no whole-pixel grid, I'm told so.
5. A command never overwrites the files that it reads.
6. A run that was cut short never passes for a finished one, so I can't weave views of two frames
   together.
7. A folder that's refused is left exactly as it was, and no run, finished or cut short, leaves a
   folder that the next run refuses.
8. Given the same grid and no clipping, adding N to every sample of both pictures and giving
   `--black-level N` changes neither the views used nor the focus, and adds just N to every
   refocused sample.
9. Each picture of my shot is, byte for byte, what `refocus` would save for that frame at that focus.
10. A pull meets every key on its frame, and never overshoots or turns back between two. With no key,
    no focus that was tried is sharper over my whole shot.
11. A shot never overwrites or removes its inputs, passes for finished when it was cut short or
    failed, or leaves a folder that the next run refuses.
12. A name changes only what my shot's files are called.
13. A shot, finished or cut short, never changes or removes the files of a shot with another name.
14. A run changes only the folder that it checked, and no finished folder mixes two runs, even if
    I move, remove or replace the folder meanwhile.
15. Every refocused sample is its exact value, rounded with halves up, in shots and scores too.

## Other rules
- The two pictures must have the same width and height, but may differ in color. They may differ in
  depth too, unless there's a black level.
- The grid is found without regard to the black level. So a white picture that's all black is refused
  for having no grid, and a high level lowers the contrast that's seen.
- A file holds one picture. Bytes after it, or a sample above the header's largest value, are refused.
- The spacing may differ across and down. It's at least 2, and the picture is at least twice that long.
- A side is at most 2^30 pixels, and a spacing over 1,024 is only found if it's at most the other side.
- A white picture is refused if its grid has under 5% contrast, or drifts by over about a pixel from
  edge to edge (an eighth of the spacing, if that's more) along either side. So is one whose
  neighboring clusters are unlike, which noise can cause if there are only a few and they're dim.
- With a dark border, those limits are for what it leaves. If that's refused, the whole picture is
  tried too, and a refusal gives its reason. A view's light includes its pixels under the border.
- A spot has to be at least about a twentieth as wide as its cluster.
- A spot that's within a 32nd of a pixel of halfway between two offsets gets the lower one.
- Incomplete clusters along the edges are dropped.
- Views are shifted by whole pixels, and repeat their edge pixels where a shift goes past them.
- The refocused picture is scaled to be as bright as the brightest view, and highlights clip. Black
  stays at its level, and noise below it is kept, down to 0.
- Of equally sharp settings, the focus nearest 0 wins, and then the negative one.
- A warning is printed if every focus is equally sharp, or if the sharpest is at the end of the range.
  The one about overexposure has its own line before that. A run that fails prints neither.
- A run replaces an earlier run's views, refocused picture and report, and leaves files of other names
  alone. Runs on one folder take turns.
- A run that's still waiting for its turn when the folder is moved exits with 3, and changes neither
  folder. So does any run that fails after a move, whatever the cause, and a `weave` whose picture was
  to go in the moved folder.
- A link with a result's name is only followed to something below the folder that it's in, and not by
  way of that folder's parent.
- The folder is checked after the pictures and the area, so their refusals come first. A report.txt
  that can't be read, or is a folder, a pipe or a broken link, is refused with exit code 2.
- A run that's cut short may leave a part of a view, but never with a report.
- Pictures are read as they're needed. One whose size or time changes while it's in use is refused
  with exit code 2, even if it then looks damaged. An earlier run's results may be gone by then.
- `weave` needs the folder's report.txt, which gives the spacing and shows that the run finished.
- A shot checks its name and keys first, then that no input is among its own name's results, then the
  pictures and the areas, and then the folder. Its white picture may be a pipe.
- Names that differ only in case are different names. On a disk that ignores case, a shot is refused
  with exit code 2 if the folder has files of such a name.
- Only a link or a name in the folder puts an input among a shot's results. A hard link doesn't. A
  link with a result's name that leads out of the folder is refused with exit code 2.
- The line `unfinished` has to be whole, as a spacing line does. A shot's NAME.txt that can't be read,
  or is a folder, a pipe or a link, is refused with exit code 2.
- A folder that's named like a shot's picture is never removed, so saving a picture of that name fails.
- A shot's frame has changed if it was written, touched, replaced or removed, or got other permissions.
- An earlier shot stays finished until every focus of the new one is chosen.
- A shot whose summary can't be printed exits with 3, and is marked as unfinished again. If the disk
  refuses that too, the message says so. All its pictures are saved by then.
- A shot's searches are reported and warned of in the order of their frames.
