# Notes

## Open questions
- **How is stress scored?** The spec says only "relative to its block". The score runs from 0 at the block's coolest vines to 100 at its hottest, so it doesn't show that a whole block is dry.
- **Where does numbering begin?** The first vine of a row may be the missing one, so numbers are counted from the edge of the block's mask, and not from the first vine that's seen.
- **What is "wholly leaf"?** No pixel says so. Here it's one whose NDVI is a leaf's, as is that of every pixel around it. The threshold depends on the camera, so it's a setting.

## Rules that must always hold
1. No pixel counts for two vines, or for a vine of another block.
2. Soil and mixed pixels never change a leaf temperature, however hot they are.
3. A vine with too few clean pixels gets no score.
4. A missing vine keeps its number, and so do its neighbors.
5. A hotter vine never scores lower than a cooler one in its block, and other blocks don't change its score.
6. A vine isn't called missing where the camera didn't see the ground.
