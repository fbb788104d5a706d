# Notes

## Open questions
- **What if the copy follows an order that isn't on the list?** A listed order may fit for a while,
  and files are then counted as passed on its word. The spec allows that, so the display always says
  which orders its counts rest on.
- **What if the copy works on many files at once?** Such a copy soon contradicts every order. The
  tool then counts only what it has seen, and gives no time.

## Rules that must always hold
1. An order that a sighting contradicts is dropped for good, and no other order is.
2. A file that was never seen is called passed only if every remaining order says so, and never
   when no order remains.
3. If the copy follows one of the known orders, I'm never told that it has passed a file that it
   hasn't reached.
4. Passed, current, pending and unknown files add up to the survey's total.
5. A branch is called finished only when every file in it is passed.
6. The time range allows for tiny files ahead: few bytes left never means that little time is left.
7. Watching never disturbs the copy: no file is changed, and no signal is sent.
