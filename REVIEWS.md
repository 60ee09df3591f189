# Reviews

## 2027-01-07, at 9181b75

### Bug: with 10 to 19 daily backups, the forecast promises far too many days
A site of 1,000 files that are named by words has been copied once a day for 15 days, and no copy is removed. In bash:

    mkdir -p acct/site acct/backups
    touch -d '400 days ago' acct/site/{red,green,blue,black,white,brown,pink,gray,gold,silver}-{oak,pine,steel,glass,stone,paper,cotton,wool,clay,copper}-{lamp,table,chair,shelf,door,bed,desk,sofa,clock,mirror}.php acct/site
    for k in $(seq 0 14); do cp -a acct/site acct/backups/$(date -u -d "$k days ago" +%F); done
    tmp/main acct --limit 100000

**The right answer** is about 1,001 files a day, and 83 days. Every day since the backups began has brought 1,001 files, and rule 5 says that the forecast never promises more days than the measured growth allows. The program itself says 1,000 a day and 83 days if the files are named `page1.php` to `page1000.php`.

**The program** says "The account gains 536 files a day. A limit of 100,000 files would fill in 156 days." No earlier forecast follows, and it exits with 0. One more backup can nearly triple the days:

| Backups | Gain a day | Days | Right days | An earlier forecast follows |
|-|-|-|-|-|
| 9 | 1,000 | 89 | 89 | no |
| 10 | 358 | 248 | 88 | yes, 88 days |
| 14 | 501 | 169 | 84 | yes, 84 days |
| 15 | 536 | 156 | 83 | **no** |
| 19 | 679 | 117 | 79 | **no** |
| 20 | 1,001 | 78 | 78 | no |

Without `--limit`, none of these gets a warning. With a site of 3,000 files, 14 backups get none either (136 days for 68), and the pace is as low with `--as-of`. Each family's pace does follow the rule in NOTES.md. It's the account's that is wrong, and README.md doesn't list this among the ways to be misled.

### For the owner to decide
These follow README.md or NOTES.md, but could hurt. I saw each one. In the first seven, the limit fills sooner than the report says.

1. **A mistyped year in `--as-of`.** On the ticket's base account, `--as-of 2027-12-15` calls the factory abandoned, says that the limit "wouldn't fill", and exits with 0. Nothing says that the day is still to come. This is the open question in NOTES.md, and I'd refuse a day after today.
2. **Backups whose folders have no date that it knows.** Sixty daily copies of 500 files fill a limit of 50,000 in 39 days. It says over 19,900 if they're in `daily.0/`, `07-01-2027/` or `2027/01/07/`. A technician could take the last for a year-first date.
3. **A quarterly job.** With 3,000 files every 91 days for two years, the latest 40 days ago, it's "abandoned" and the limit "wouldn't fill".
4. **A factory that has started again,** as after a limit is raised. It made 200 files a day, was blocked for three weeks, and has made 200 a day for 14 days since. The report says 100 a day and 351 days, with no earlier forecast. It's 175.
5. **Files removed since the day of `--as-of`.** With its last 30 days' files gone, the base account's factory is "abandoned" and the limit "wouldn't fill".
6. **A young flood, with `--as-of`.** It made 500 files a day for the 25 days to 2026-12-01, beside 20,000 old files. As of that day it's "steady", and its files "seem to be cleaned up", though they're all still there at over 35 days old. Only the earliest case gives the 34 days.
7. **A flood under a day old.** 20,000 files in two hours give 11 days for a limit of 250,000, which that pace fills within one.
8. **Forecasts that err early,** and could sell a limit that isn't needed. Renaming an old site of 20,000 files to `site.old-` and yesterday's date makes it "growing unchecked, by 20,000 files a day". An import of 5,000 files ten days ago counts as 5,000 a day. Logs kept for 90 days, hard-linked backups, and a steady `cacheAb3dE9` beside an abandoned `exportX7kQ2p` all count as growth.

### What else I tried, and found no bug in
- 39 styles of name from mail, session, cache, log and camera software. Some split into a few families, but the account's pace was always within 2%.
- 40 trees of hostile names, with and without `--as-of`. Nothing panicked, and the printed counts added up to the files made. /usr/share's total matched `find`.
- One account of 60,000 files, made in four orders on two file systems. The reports were the same.
- File dates from far before 1970 to 2^63 seconds, 16 odd values of `--as-of`, and the largest `--limit`.
- A top folder that's a link, a file, a pipe, missing or not UTF-8. Links that loop or lead out. A report written into the account, to a full disk and to a closed output.
- A folder renamed at four moments of a survey, and one whose files were being replaced throughout.
- 2 million files in a folder (17 s, or 28 s as of an early day), and 400,000 subfolders (22 s), each in under 3 MB. A branching tree 3,000 deep took 85 MB, and reported its gaps when open files ran out.

I didn't try mounts, denied folders or Linux before 5.8.
