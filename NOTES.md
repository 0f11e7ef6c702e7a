# Notes

## Open questions about the spec
- **What file is a "raw frame"?** Taken to be a binary PGM or PPM of up to 16 bits, which raw
  converters and ffmpeg write. A Bayer mosaic has to be demosaiced first.
- **How are the lenses laid out?** Taken to be in rows and columns that follow the sensor's.
  Hexagonal and rotated arrays aren't handled.
- **How dark is "too dark"?** Taken to be under half as bright as the brightest view. The user can
  choose another share.
- **In whose pixels is the area marked?** In a view's, since that's the picture the user can look at.

## Rules that must always hold
1. Weaving my views back together gives me every pixel of the complete clusters, exactly.
2. A view that the white picture shows to be too dark has no effect on my refocused picture, and
   every other view is used.
3. No focus that was tried is sharper in my area than the one I got, and my picture is made at that
   focus.
4. I get my camera's real spacing and offset. If the white picture shows no whole-pixel grid, I'm
   told so.
5. My raw frame and white picture are never overwritten.
6. A run that was cut short never passes for a finished one, so I can't weave views of two frames
   together.
