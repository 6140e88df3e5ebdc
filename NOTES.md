# Notes

## Open questions
SPEC.md is a brief, so these were decided without the owner.

- **Which export format?** None is named, so README.md defines a line format. It isn't DXF.
- **Whose line styles win?** The firm's. Where the client's layer would change how an object prints,
  the object gets an override, which is reported. The client may prefer its own styles.
- **What if a layer needs more suffixes than the client permits?** Nothing is written, and the
  message says which objects can't share. Only the review layer goes on to numbers, since it isn't
  meant to be delivered.
- **Where do unclassified objects go?** To the review layer, like conflicts, but listed apart.
- **Should symbols that the drawing never places be delivered?** No. They're left out and listed,
  since they'd use up suffixes for objects that no sheet shows.

## Rules that must always hold
1. Every sheet shows exactly the same objects after conversion.
2. No object's geometry is touched.
3. Every object prints in the same color, line type and weight, however deep in symbols it lies.
4. Objects share a layer only if they're visible on the same sheets.
5. Anything that matches conflicting rules, or no rule, goes to a review layer and is listed.
   Everything else goes to the layer that its rules name.
6. Apart from review layers, I deliver only the client's layers, with suffixes that it permits.
7. My own files are never overwritten, and a failed run never leaves half a drawing.
