# Notes

## Open questions about the spec
- **Which database?** The spec names none. The program reads PostgreSQL's text plans, whose loop
  counts match the spec's words. Any other file is listed as skipped.
- **How wrong is "badly wrong"?** Taken to be ten times too many or too few rows.
- **What is a shape's "total time"?** Taken to be the sum of its plans' execution times, so a quick
  query that was saved often can outrank a slow one that was saved once.

## Rules that must always hold
1. A step that ran many times shows its rows and its time multiplied by its loop count.
2. A step's own time leaves out the steps that ran inside it, and no time is counted twice or lost.
3. Timings that don't add up are flagged and shown as reported. They're never adjusted to fit.
4. A step that only inherits a bad estimate is never named as its source.
5. The jump key lands on the deepest step where an estimate went badly wrong.
6. Every plan is in exactly one group, with the plans of its shape, and the costliest group is first.
7. No plan is left out silently, or shown with a step missing. My files are never changed.
