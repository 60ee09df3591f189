# Notes

## Open questions
None.

## Rules that must always hold
1. The counts add up exactly: the families and the leftover to the files seen, and the places shown and `elsewhere` to the leftover.
2. No file's gain is counted twice.
3. Memory stays bounded, however many files or subfolders a folder holds.
4. A file that's dated in the future, or after the day of `--as-of`, is counted, so that option never changes the files seen. But it has no part in any age, verdict, pace or choice of places, which are what they would be without it, as is the busiest day.
5. If the account holds still, no large family or place is missed or miscounted, in whatever order its files come. If it changes, no main family goes missing without a word. A main family has at least 20 files, and over 1% of those seen.
6. The forecast never promises more days than the measured growth allows.
7. The survey changes nothing in the account, and never leaves it by a link, or by a mount that the system tells apart.
8. If any of the walks couldn't read part of the account, the report says that the survey is incomplete.
9. If nothing in the account is dated after the day of `--as-of`, or in the future, the verdicts and forecasts are those that a survey at the end of that day would have given.
10. No report is made as of a day that hasn't begun in UTC.

## Other rules
"Dated in the past" means neither in the future nor after the day of `--as-of`.

**Counting**
- Everything below the top folder counts as a file, including folders, links and mount points. A folder's name ends with a slash.
- A family needs at least 10 files, and more than 1 in 5,000 of the account's. Its files may be in many folders, if those share a template too. If it meets those numbers among the files that are dated in the past, that's enough, and only then is it judged. The dated files of a family that isn't judged are judged with the lone files around them.
- Beyond `--top`, any family with a tenth of the account's growth is listed too. The rest join the leftover, and `--top` changes no place, verdict or forecast.
- Listing a folder may update its access time, as `ls` does.
- A file or a folder that vanishes just before it's examined or entered is taken as removed. A file that can't be examined is counted with no date, and makes the survey incomplete.
- A folder is unreadable, and isn't entered, if its mount can't be read, or if the system's limit on open files is reached, as it may be in a deep and branching tree. If the top folder's mount can't be read, the survey doesn't start.
- The walks disagree if the count finds a main family that the first walk didn't, or under half of one that it did. If they still do after starting over, the report says that the account changed. Where those two walks couldn't read the same folders, it reports the gaps instead, since the account may have held still.
- A smaller family that only becomes large after the first walk has passed may be counted in the leftover.

**Templates**
- A template's parts are `<date>`, `<n>`, `<hex>`, `<uuid>`, `<random>` and `<flags>`. A part that's the same throughout a family is shown as it is.
- The flags are the ASCII letters, if any, that end a file's name after `:2,`. They never tell families apart. A folder has none.
- Counters, hashes, random text and dates with no separators can stand for each other, and the widest kind names the part.
- The English name of a month or a weekday, with any digits that touch it, is such a date.
- A day may be padded with a space. So spaces before a part don't tell families apart if they start the name, if the part is a date, or if it's beside the name of a month or a weekday. A template shows as many as all its names have. The one space that ends a word still counts, so `Jan 6` and `Dec26` are two families.
- A word that runs straight into a hash of 12 or more hex digits tells families apart. So does the prefix of a temporary file from PHP, Python or mktemp. One that runs into shorter or non-hex random text doesn't.
- A folder's name of one or two characters, or of up to four hex digits, is taken for a cache's shard.
- Past 24 folders or 500 bytes, the rest of a path's folders are shown as `<more>`, and don't tell families apart.
- Bytes that aren't safe to print are shown as `\xNN`. The three samples are a fair draw, and the same in each run.

**Dates**
- A file's age is from when it was last modified, so one that's rewritten looks new. A folder's is from its creation, if that's earlier and it isn't dated in the future.
- A folder whose name holds a year-first date is taken for a copy made that day, even if that's after the day of `--as-of`. It, and everything below it at any depth, is dated no earlier than that day's start in UTC. A file that's dated in the future, or has no date, stays so.
- Such a date is 2027-01-05, with the same `-`, `_` or `.` in both places, or 20270105. Its month and day have two digits. No other digits touch it, but for a time after it as HH, HHMM or HHMMSS. Of several on a path, the latest counts. One that's in the future, not on the calendar or in the top folder's own path is ignored.
- The midnight that ends the day of `--as-of` belongs to the next. Every line of ages notes its files from then on as `dated after` that day, even those that are also in the future. As of today, those between now and midnight are noted as in the future.
- When a day that hasn't begun is refused, the message gives today's date in UTC.

**Verdicts**
- A family is *silent* once it has had no file for 14 days. It's abandoned if that silence is also over twice its longest wait between days with files, in the last 128. A wait doesn't count if those days had over ten times as many files after it as before.
- Any other family with a file that's 35 days old is growing, unless it gains under 5% a year. Then it's steady, though its gain stays in the forecast.
- A *young* family has no such file. It's growing if it's over half of the account. Failing that, it's steady if it has been quiet for longer than it was active. Otherwise it's growing if the newer half of its life has at least 20 files and over twice those of the older half, and is taken to be cleaned up if not.
- Half of the account means half of its files that are dated in the past. Toward that, a young family also counts its *companions*, since one job may make several files. They're the other young families of up to twice its size, and a series counts as one family. A place's lone files count other places' too, but no family counts a place's. The pool, a batch and a silent family have no companions, and are nobody's.

**The pace** of a family that isn't abandoned is the fastest of these that apply. Only the first and the last apply to a silent one.
- *Four weeks.* It gains the files of the four weeks up to its newest. A silent family's are spread over its silence, if that's longer.
- *A surge.* If its last days brought at least 20 files, and over twice as many as any such stretch before, it goes at their pace, since the full account may be all that stopped it. No stretch is shorter than a day, and a day that has begun counts as a whole one.
- *A young flood.* If its files span at most four weeks, it goes at their average over that span. It has to be young, not be a batch, and have at least 20 files with its companions.
- *A restart.* It goes at its pace since its first day back, unless that was four weeks or more before its newest file. A working day has over a tenth of the files of the busiest in the week up to the newest, and a pause is 7 days or more without one. It has started again if it has had 3 working days since its latest pause, and 14 either since then or between that pause and the one before.
- *A periodic job.* It goes at the average of the job's last cycle. The latest run ends on a day before the newest file's, with at least 20 files, and over ten times as many as any day since. Such days have to fit in a week, and follow a pause of a week or more without one. The cycle goes back to the one before that pause, and its files are spread over the time since the run, if that's longer. The job has stopped if it was over a week late when the newest file came, or if over two cycles have passed. This never gives more in four weeks than the files of the last 128 days.

**Series of batches**
- A *batch* is a judged family whose files came within a day, and that has been quiet for longer than that took.
- From the deepest folders up to the top one, the remaining batches below a folder that share an extension are a series if they came on at least 4 of the last 128 days. A batch that's over ten times as large as any other of them is left out. They aren't a series if the earlier ones would have been called abandoned on the day of the latest.
- The batches from the four weeks up to a series' newest take its verdict, and share its pace by their numbers of files. The older ones are abandoned.

**Places**
- Folders whose paths share a template count as one folder, and so does all that's shown as `<more>` below one. A folder itself lies in its parent.
- Places are chosen from the deepest folders up, and the top folder is never one. Only the files that are dated in the past count toward a place's 100 and its 1 in 20, and each judged family that has over 1 in 20 of those is left aside. Every file, whatever its date, then belongs to the deepest place above it.
- One *pool* is judged as if it were a family, whatever its size. It has the lone files that are in no place, and those of a place with too few for a family. It also has a place's lone files that are 35 days old or more, if they're under 1 in 100 of its dated ones. Whether a place has too few is decided before those are taken out.
- In "Where the leftover is", the largest entry comes first, and ties go by path. With no entry, there's no section. `elsewhere` comes last, with the rest of the leftover's files and gain, including all of the pool's gain. Like the leftover, it has only a heading if it has no files.
- An entry has a line on its lone files and one on its unlisted families, if it has any. The first gives a verdict only if they were judged by themselves. The gain of a family that isn't judged is never on the second.

**The forecast**
- Its days are rounded down. A forecast that would end in the same words as the one before it is left out.
- Without `--limit`, the earliest case is given as a pace, if that reads differently from the account's growth.
- The busiest of the last 14 days gets a forecast if it had at least 20 files, and over twice the earliest case's daily pace, unrounded. All the account's files count toward it, by their age in whole days. It takes `--limit`, and changes no other pace.
