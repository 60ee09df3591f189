# Notes

## Open questions
None.

## Rules that must always hold
1. The families' counts and the leftover count add up exactly to the files seen.
2. Memory stays bounded, however many files or subfolders a folder holds.
3. A file dated in the future is counted, but never feeds a growth rate: the places, the verdicts, the growth and the busiest day are what they would be without it.
4. A large family is never missed or undercounted, wherever its files come in the listing, if the account holds still. If it changes, no main family goes missing without a word. A main family has at least 20 files, and over 1% of those seen.
5. The forecast never promises more days than the measured growth allows.
6. The survey changes nothing in the account, and never leaves it by a link, or by a mount that the system tells apart.
7. If part of the account couldn't be read, the report says so.
8. The places shown and `elsewhere` add up exactly to the leftover. If the account holds still, no place is missed or miscounted, in whatever order its files come.
9. `--as-of` never changes the number of files seen.
10. If nothing in the account is dated after the day of `--as-of`, or in the future, the verdicts and forecasts are those that a survey at the end of that day would have given.
11. A file dated after the day of `--as-of` is counted, but has no part in any age, verdict, pace or choice of places.
12. No file's gain is counted twice.
13. No report is made as of a day that hasn't begun in UTC.

## Other rules
**Counting**
- Everything below the top folder counts as a file, including folders, links and mount points. A folder's name ends with a slash.
- A family needs at least 10 files, and more than 1 in 5,000 of the account's. It's enough if that holds among the files that are dated in the past. Its files may be in many folders, if those share a template too.
- Beyond `--top`, any family with a tenth of the account's growth is listed too. The rest join the leftover, and still count in the forecast.
- Each name of a hard-linked file counts as a file, and the report says how many there were.
- Before Linux 5.8, a mount is told by its device alone, so a bind mount from the same disk is entered.
- Listing a folder may update its access time, as `ls` does.
- A file that vanishes before it's examined isn't counted. One that can't be examined is counted with no date, and makes the survey incomplete.
- A folder that vanishes just before it's entered is taken as removed.
- A folder that any of the walks couldn't read makes the survey incomplete, since a family in it may have been missed.
- A folder whose mount can't be read isn't entered, and is reported as unreadable. If it's the top folder, the survey doesn't start.
- If the count finds a main family that the first walk didn't, or under half of one that it did, the survey starts again, once. If that happens again, the report says that the account changed, and the exit code is 1. Where those two walks couldn't read the same folders, it reports the gaps instead, since the account may have held still.
- A smaller family that only becomes large after the first walk has passed may be counted in the leftover.
- In a tree that's both deep and branching, the system's limit on open files may be reached. The folders that this keeps closed are reported as unreadable.

**Templates**
- A template's parts are `<date>`, `<n>`, `<hex>`, `<uuid>`, `<random>` and `<flags>`. A part that's the same throughout a family is shown as it is.
- The flags are the ASCII letters, if any, that end a file's name after `:2,`. They never tell families apart. A folder has none.
- Counters, hashes, random text and dates with no separators can stand for each other, and the widest kind names the part.
- The English name of a month or a weekday, with any digits that touch it, is such a date.
- A day may be padded with a space. So spaces before a part don't tell families apart if they start the name, if the part is a date, or if it's beside the name of a month or a weekday. A template shows as many as all its names have. The one space that ends a word still counts, so `Jan 6` and `Dec26` are two families.
- A word that runs straight into a hash of 12 or more hex digits tells families apart. So does the prefix of a temporary file from PHP, Python or mktemp. One that runs into shorter or non-hex random text doesn't, so `cacheAb3dE9` and `exportX7kQ2p` are one family, with one verdict.
- A folder's name of one or two characters, or of up to four hex digits, is taken for a cache's shard.
- Past 24 folders or 500 bytes, the rest of a path's folders are shown as `<more>`, and don't tell families apart.
- Bytes that aren't safe to print are shown as `\xNN`. The three samples are a fair draw, and the same in each run.

**Ages and verdicts**
- A file's age is from when it was last modified, so one that's rewritten looks new. A folder's is from its creation, if that's earlier and it isn't dated in the future.
- A folder whose name holds a year-first date is taken for a copy made that day. It, and everything below it at any depth, is dated no earlier than that day's start in UTC. A file that's dated in the future, or has no date, stays so.
- Such a date is 2027-01-05, with the same `-`, `_` or `.` in both places, or 20270105. Its month and day have two digits. No other digits touch it, but for a time after it as HH, HHMM or HHMMSS.
- Of several dates on a path, the latest counts. One that's in the future, not on the calendar or in the top folder's own path is ignored.
- Steady means that a family's size holds still. One that gains files at a constant pace and never loses any is growing unchecked.
- A family is abandoned once it has been silent for 14 days, and for over twice its longest pause in the last 128. A pause doesn't count if those days had over ten times as many files after it as before. A factory that a full account has blocked for that long looks the same.
- A cleanup is taken to keep files for under 35 days. So an active family with a file that's 35 days old is growing, unless it gains under 5% a year. Then it's steady, though its gain stays in the forecast.
- A younger one is growing if it has over half of the account's files that are dated in the past, or if the newer half of its life has over twice the files of the older, and at least 20. Otherwise it's taken to be cleaned up, and is steady, though it may have only just begun. So is one that has been quiet for longer than it was active, unless it has over half of those files.
- Toward that half, a young family also counts the other young ones of up to twice its size, since one job may make several files. That leaves out any that has been silent for 14 days, or that came within a day and has been quiet for longer than that took.
- A family is judged only if its files that are dated in the past would be a family by themselves, among the account's such files. Otherwise it's listed as not judged, and those files are judged with the lone files around them.
- The pace is that of the four weeks up to the family's newest file. If its last days brought at least 20 files, and over twice as many as any such stretch before, the pace is theirs. No stretch is shorter than a day, and a day that has begun counts as a whole one.
- A family that has started again goes at no less than its pace since its first day back, unless that was four weeks or more before its newest file, or it has now been silent for 14 days. A working day has over a tenth of the files of the busiest in the week up to the newest, and a pause is 7 days or more without one. It has started again if it has had 3 working days since its latest pause, and 14 either since then or between that pause and the one before.
- A young family whose files span at most four weeks goes at no less than their average over that span, if it has at least 20 with those that it counts toward half of the account. That leaves out one that has been silent for 14 days, or is a batch.
- A burst from the last 14 days is taken to be still going, since the full account may be all that stopped it. One that's no more than twice an earlier burst is taken for a periodic job, and is spread over the four weeks.
- A family that has been silent for 14 days, and isn't abandoned, has the files of those four weeks as its pace, whatever its last days brought. They're spread over the silence, if that's longer.
- Silent or not, a family goes at no less than the average of a periodic job's last cycle. The job's latest run ends on a day before the newest file's, with at least 20 files, and over ten times as many as any day since. Such days have to fit in a week, and follow a week or more without one. The cycle goes back to the one before that pause, and its files are spread over the time since the run, if that's longer. The job has stopped if it was over a week late when the newest file came, or if over two cycles have passed. This never gives more in four weeks than the files of the last 128 days.

**Series of batches**
- A batch is a judged family whose files came within a day, and that has been quiet for longer than that took.
- From the deepest folders up to the top one, the remaining batches below a folder that share an extension are a series if they came on at least 4 of the last 128 days. A batch that's over ten times as large as any other of them is left out. They aren't a series if the earlier ones would have been called abandoned on the day of the latest.
- A series is judged as if it were one family, and counts as one toward half of the account. Its batches are still listed as families. Those from the four weeks up to its newest take its verdict, and share its pace by their numbers of files. The older ones are abandoned.

**Judging as of a day**
- With `--as-of DATE`, ages are measured from the midnight in UTC that ends that day. A file that's dated at that very midnight is dated after DATE. In the other rules, "dated in the past" then means neither after DATE nor in the future.
- Each file has the date that it has without the option. So a folder that's named for a day after DATE still dates what's below it, if that day has begun.
- The report begins with `Judged as of DATE.` and an empty line. Every line of ages notes its files from later days as `dated after DATE`, even those that are also in the future.
- The forecasts still start from all the files seen, and aren't shortened by the days since DATE.
- A DATE that isn't written as 2026-12-15, or isn't on the calendar, is refused with exit code 2 and no report. So is one that's after today's date in UTC, and the message then gives that date.
- As of today, ages are measured from the coming midnight, and files that are dated between now and then are still in the future.

**Places**
- A lone file is one that's in no family. Folders whose paths share a template count as one folder, and so does all that's shown as `<more>` below one. A folder itself lies in its parent.
- Places are chosen from the files that are dated in the past, leaving aside each judged family that has over 1 in 20 of them. From the deepest folders up, a folder is a place if the remaining files below it that no deeper place took number at least 100, and over 1 in 20 of all that are dated in the past. The top folder is never one.
- Every file, whatever its date, belongs to the deepest place above it. `--top` changes no place, verdict or forecast.
- A place's lone files are judged as one family, along with the dated files of its families that aren't judged. Toward half of the account, a place counts the young families and places beside it, and a family counts only families.
- One pool is judged as if it were a family, whatever its size, and counts no others toward that half. It has the lone files that are in no place, and those of a place with too few for a family. It also has a place's lone files that are 35 days old or more, if they're under 1 in 100 of its dated ones. Whether a place has too few is decided before those are taken out.
- "Where the leftover is" has an entry for each place with at least 100 files in the leftover, which are its lone files and its unlisted families. The largest comes first, and ties go by path. With no such place, there's no section.
- An entry has a line on its lone files and one on its smaller families, if it has any. The first gives a verdict only if they were judged by themselves. The gain of a family that isn't judged is never on the second.
- `elsewhere` comes last, with the rest of the leftover's files and gain, including all of the pool's gain. Like the leftover, it has only a heading if it has no files.

**The forecast**
- It assumes that today's pace goes on, starts from the files seen, and rounds days down.
- The earliest case adds the pace of every steady family. Without `--limit` it's given as a pace, if that reads differently from the account's growth.
- The last forecast goes at the pace of the busiest of the last 14 days, if that had at least 20 files, and over twice the earliest case's daily pace, unrounded. All the account's files count toward it, by their age in whole days. It takes `--limit`, and changes no other pace.
- A forecast that would end in the same words as the one before it is left out.
