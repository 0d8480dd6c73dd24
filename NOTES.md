# Notes

## Open questions about the spec
- **May a board be powered after a required check has failed?** SPEC.md only says that the required
  checks come first. The program takes the safer reading: each of them must have *passed*. So no
  check that needs power can go anywhere under the fail branch of a required check.
- **How likely is an unknown result?** SPEC.md doesn't say. Averages, percentages and
  recommendations count it as passing half of the time. Who is a suspect never depends on that.

## Rules that must always hold
1. Nobody is told to power a board until every check required for powering up has passed on it.
2. The real fault is never ruled out. One whose result on a check is unknown stays in both branches.
3. The guide names a single cause only when one suspect remains.
4. Whoever follows the printed step numbers does the tree's checks, in its order, and ends with its
   suspects.
5. The average time is what following the guide takes, with common faults counting for more.
6. A recommended check is one that I may place there, and that helps to tell the suspects apart.
7. My work is never silently lost or overwritten.
