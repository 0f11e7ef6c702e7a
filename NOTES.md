# Notes

## Open questions about the spec
None.

## Rules that must always hold
1. I get my camera's real spacing and offset, even with the stripes, side light and borders that
   README.md allows. If the white picture shows no whole-pixel grid, I'm told so.
2. Weaving my views back together gives me every pixel of the complete clusters, exactly.
3. A view that the white picture shows to be too dark has no effect on my refocused picture, and
   every other view is used.
4. No focus that was tried is sharper in my area than the one I got, and my picture is made at that
   focus. In a shot with no key, that goes by the whole shot.
5. Every refocused sample is its exact value, rounded with halves up, in scores too. Each picture of
   my shot is, byte for byte, what `refocus` would save for that frame at that focus.
6. Given the same grid and no clipping, adding N to every sample of both pictures and giving
   `--black-level N` changes neither the views used nor the focus, and adds just N to every
   refocused sample.
7. A pull meets every key on its frame, and never overshoots or turns back between two.
8. My files are safe, whether a run finishes, fails or is cut short, and even if I move, remove or
   replace its folder meanwhile. It never overwrites or removes its inputs, changes only the folder
   that it checked, and leaves a refused one exactly as it was. It never passes for finished unless
   it is, so no finished folder mixes two runs. Nor does it leave a folder that the next run refuses.
9. A name changes only what my shot's files are called, and a shot, finished or cut short, never
   changes or removes the files of another name.

## Other rules
### Pictures
- The two pictures must have the same width and height, but may differ in color, and in depth if
  there's no black level. A side is at most 2^30 pixels.
- A file holds one picture. Bytes after it, or a sample above the header's largest value, are refused.
- Pictures are read as they're needed. One whose size or time changes while it's in use is refused
  with exit code 2, even if it then looks damaged. An earlier run's results may be gone by then. A
  shot's frame has also changed if it was touched, replaced or removed, or got other permissions.
- A shot's white picture may be a pipe.

### The grid
- It's found without regard to the black level. So a white picture that's all black is refused for
  having no grid, and a high level lowers the contrast that's seen.
- The spacing may differ across and down. It's at least 2, and the picture is at least twice that
  long. One over 1,024 is only found if it's at most the picture's other side.
- A white picture is refused if its grid has under 5% contrast, or drifts by over about a pixel from
  edge to edge (an eighth of the spacing, if that's more) along either side. So is one whose
  neighboring clusters are unlike, which noise can cause if there are only a few and they're dim.
- With a dark border, those limits are for what it leaves. If that's refused, the whole picture is
  tried too, and a refusal gives its reason. A view's light includes its pixels under the border.
- A spot has to be at least about a twentieth as wide as its cluster. One that's within a 32nd of a
  pixel of halfway between two offsets gets the lower one.

### Refocusing
- A view repeats its edge pixels where a shift goes past them.
- Noise below the black level is kept in the refocused picture, down to 0.
- The warning about overexposure has its own line, before any about the focus. A shot's searches are
  reported and warned of in the order of their frames. A run that fails prints no warning.

### Folders
- A folder is checked after the pictures and the areas, so their refusals come first. Before those, a
  shot checks its name and keys, and then that no input is among its own name's results.
- A report.txt or a shot's NAME.txt is refused with exit code 2 if it can't be read, or is a folder, a
  pipe or a broken link. NAME.txt can't be any link, and its line `unfinished` has to be whole.
- Only a link or a name in the folder puts an input among a shot's results. A hard link doesn't. A
  link with the name of one of them that leads out of the folder is refused with exit code 2.
- Names that differ only in case are different names. On a disk that ignores case, a shot is refused
  with exit code 2 if the folder has files of such a name.
- A folder that's named like a shot's picture is never removed, so saving a picture of that name fails.

### Runs that don't finish
- A run that's still waiting for its turn when the folder is moved exits with 3, and changes neither
  folder. So does any run that fails after a move, whatever the cause, and a `weave` whose picture was
  to go in the moved folder.
- A run that's cut short may leave a part of a view, but never with a report.
- An earlier shot stays finished until every focus of the new one is chosen.
- A shot whose summary can't be printed exits with 3, and is marked as unfinished again. If the disk
  refuses that too, the message says so. All its pictures are saved by then.
