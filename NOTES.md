# Notes

## Open questions
- **What does "steady" mean?** Here it means that a family's size holds still. One that gains files at a constant pace and never loses any is growing unchecked.
- **Is a young family being cleaned up, or has it only just begun?** File ages can't tell the two apart. So the forecast also gives the earliest case, in which nothing is cleaned up.
- **Are hard links one file or several?** Each name is counted, since remembering which were seen would take memory for each. The report says how many there were, and the forecast errs early.

## Rules that must always hold
1. The families' counts and the leftover count add up exactly to the files seen.
2. Memory stays bounded, however many files a folder holds.
3. A file dated in the future is counted, but its date never feeds a growth rate.
4. A large family is never missed or undercounted, wherever its files come in the listing.
5. The forecast never promises more days than the measured growth allows.
6. The survey changes nothing in the account, and never leaves it by a link or a mount.
7. If part of the account couldn't be read, the report says so.
