# Notes

## Open questions about the spec
1. **Where do the feeders, the bands and the proposal come from?** The spec doesn't say. The tool
   reads a CSV file of feeders and one of bands, and makes the proposal itself.
2. **What is "system load"?** It's taken to be the typical load of all known feeders, essential ones
   included. Load that's on no listed feeder isn't counted.
3. **How is an essential feeder both listed and in no block?** Its line has `-` for the block and
   the stage. So does the line of any other feeder that's never dropped.
4. **Can a table stop short of the last band?** Only if the bands that it leaves out start at 0%.
   Otherwise a table with no stages at all would pass.
5. **Can a block span stages?** No. A block is taken to trip as one, so it has one stage. A stage
   may have several blocks.
6. **Can the engineer change a load in the table?** No. It has to equal the one in the feeder file,
   or a stage could be brought into its band by retyping a number.
7. **Can a feeder export power?** Not here. A negative load is refused.

## Rules that must always hold
1. An accepted table lists every known feeder exactly once, at its known load, and no other feeder.
2. An accepted table's stages are numbered 1 to k with none skipped.
3. An essential feeder is never in any block of an accepted table.
4. In an accepted table, each stage's shed load lies within its target band of system load.
5. The tool's comments never change what my table means.
6. No table is written until it has passed and I've said yes, and what's written is what I saw.
7. If I stop before the table is written, the edits that I saved aren't lost.
