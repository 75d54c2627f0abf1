# Notes

## Open questions
- **Can a final chart be amended?** For now it can't. The office is refused any edition after a final one, so a chart that says FINAL is never out of date.
- **Is the network private?** We assume so. Datagrams are signed, but neither they nor the office's connection are encrypted, and both carry passengers' names.

## Rules that must always hold
1. A provisional chart always says that it's provisional.
2. A correction changes only the edition that it was made for, and the result is exactly the newer edition.
3. The server never waits for a final chart when its own estimate says that the chart would then be late.
4. A chart with a part missing is never shown or reported as ready.
5. The server never counts on signal where no earlier trip found any.
6. A conductor gets the passengers of their own coaches only, and a stranger gets nothing.
