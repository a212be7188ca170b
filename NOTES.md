# Notes

## Open questions about the spec
- **What does the robot's file look like?** The spec names no format. A point is taken to be three
  32-bit whole-number coordinates, as in LAS, and a 32-bit value that travels with it. Floats
  aren't accepted, since rounding them to a grid would change them.
- **How even is a prefix that ends inside a level?** It can't be perfectly even while each region's
  detail is contiguous. Here it is even to within one level: part of the survey already has the
  next level's detail, and the rest doesn't yet.
- **Is a region's detail one run, or one for each level?** The output is ordered by level, so it is
  one run in each level, for any cube of the octree.
- **What does a region mean at a coarse level?** A cube that the region cuts may have its
  representative outside it. Clipping would show a hole where there is seabed, so the region is
  widened to whole cubes of that level. At full detail it is exact.

## Rules that must always hold
1. Every point that I put in is stored exactly once, with its coordinates and value unchanged.
2. Reading through a level gives me a point from every occupied cube of that level, and only one,
   so no part of the overview is missing or crowded.
3. Within a level, the points of any cube are next to each other in the file.
4. Reading a region gives me all that's stored for it at that detail, and nothing from elsewhere.
5. A build ends, and keeps to the memory that I gave it, however the points are piled up.
6. A build that fails or is killed leaves my input and my earlier output as they were.
7. A damaged or incomplete file is reported, and never passed off as a whole answer.
