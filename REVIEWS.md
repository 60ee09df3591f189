# Reviews

## 2027-01-07, at 9181b75

### Bug: with 10 to 19 daily backups, the forecast promises far too many days
A site of 1,000 files that are named by words has been copied once a day for 15 days, and no copy is removed. In bash:

    mkdir -p acct/site acct/backups
    touch -d '400 days ago' acct/site/{red,green,blue,black,white,brown,pink,gray,gold,silver}-{oak,pine,steel,glass,stone,paper,cotton,wool,clay,copper}-{lamp,table,chair,shelf,door,bed,desk,sofa,clock,mirror}.php acct/site
    for k in $(seq 0 14); do cp -a acct/site acct/backups/$(date -u -d "$k days ago" +%F); done
    tmp/main acct --limit 100000

**The right answer** is about 1,001 files a day, and 83 days. Every day since the backups began has brought 1,001 files, and rule 5 says that the forecast never promises more days than the measured growth allows. The program itself says 1,000 a day and 83 days if the files are named `page1.php` to `page1000.php`.

**The program** says "The account gains 536 files a day. A limit of 100,000 files would fill in 156 days." No earlier forecast follows, and it exits with 0. One more backup can nearly triple the days:

| Backups | Gain a day | Days | Right days | An earlier forecast follows |
|-|-|-|-|-|
| 9 | 1,000 | 89 | 89 | no |
| 10 | 358 | 248 | 88 | yes, 88 days |
| 14 | 501 | 169 | 84 | yes, 84 days |
| 15 | 536 | 156 | 83 | **no** |
| 19 | 679 | 117 | 79 | **no** |
| 20 | 1,001 | 78 | 78 | no |

Without `--limit`, none of these gets a warning. With a site of 3,000 files, 14 backups get none either (136 days for 68), and the pace is as low with `--as-of`. Each family's pace does follow the rule in NOTES.md. It's the account's that is wrong, and README.md doesn't list this among the ways to be misled.

### For the owner to decide
These follow README.md or NOTES.md, but could hurt. I saw each one. In the first seven, the limit fills sooner than the report says.

1. **A mistyped year in `--as-of`.** On the ticket's base account, `--as-of 2027-12-15` calls the factory abandoned, says that the limit "wouldn't fill", and exits with 0. Nothing says that the day is still to come. This is the open question in NOTES.md, and I'd refuse a day after today.
2. **Backups whose folders have no date that it knows.** Sixty daily copies of 500 files fill a limit of 50,000 in 39 days. It says over 19,900 if they're in `daily.0/`, `07-01-2027/` or `2027/01/07/`. A technician could take the last for a year-first date.
3. **A quarterly job.** With 3,000 files every 91 days for two years, the latest 40 days ago, it's "abandoned" and the limit "wouldn't fill".
4. **A factory that has started again,** as after a limit is raised. It made 200 files a day, was blocked for three weeks, and has made 200 a day for 14 days since. The report says 100 a day and 351 days, with no earlier forecast. It's 175.
5. **Files removed since the day of `--as-of`.** With its last 30 days' files gone, the base account's factory is "abandoned" and the limit "wouldn't fill".
6. **A young flood, with `--as-of`.** It made 500 files a day for the 25 days to 2026-12-01, beside 20,000 old files. As of that day it's "steady", and its files "seem to be cleaned up", though they're all still there at over 35 days old. Only the earliest case gives the 34 days.
7. **A flood under a day old.** 20,000 files in two hours give 11 days for a limit of 250,000, which that pace fills within one.
8. **Forecasts that err early,** and could sell a limit that isn't needed. Renaming an old site of 20,000 files to `site.old-` and yesterday's date makes it "growing unchecked, by 20,000 files a day". An import of 5,000 files ten days ago counts as 5,000 a day. Logs kept for 90 days, hard-linked backups, and a steady `cacheAb3dE9` beside an abandoned `exportX7kQ2p` all count as growth.

### What else I tried, and found no bug in
- 39 styles of name from mail, session, cache, log and camera software. Some split into a few families, but the account's pace was always within 2%.
- 40 trees of hostile names, with and without `--as-of`. Nothing panicked, and the printed counts added up to the files made. /usr/share's total matched `find`.
- One account of 60,000 files, made in four orders on two file systems. The reports were the same.
- File dates from far before 1970 to 2^63 seconds, 16 odd values of `--as-of`, and the largest `--limit`.
- A top folder that's a link, a file, a pipe, missing or not UTF-8. Links that loop or lead out. A report written into the account, to a full disk and to a closed output.
- A folder renamed at four moments of a survey, and one whose files were being replaced throughout.
- 2 million files in a folder (17 s, or 28 s as of an early day), and 400,000 subfolders (22 s), each in under 3 MB. A branching tree 3,000 deep took 85 MB, and reported its gaps when open files ran out.

I didn't try mounts, denied folders or Linux before 5.8.

## 2027-01-07, a second look, at 93bd71f

The code is as it was in the review above, so its bug and its list still stand. Both bugs below follow the rules for one family in NOTES.md, but give the account a forecast that rule 5 forbids. README.md warns of neither, and both exit with 0.

### Bug 1: files that come in batches, each under a new name, are left out of the growth
A shop has uploaded 10 pictures a day for 100 days. Each is kept with 10 thumbnails, named as WordPress names them, and nothing is removed. In bash:

    mkdir -p acct/uploads; i=0
    for name in {red,green,blue,black,white,brown,pink,gray,gold,silver}-{oak,pine,steel,glass,stone,paper,cotton,wool,clay,copper}-{lamp,table,chair,shelf,door,bed,desk,sofa,clock,mirror}; do
      touch -d "$((i++ / 10)) days ago" acct/uploads/$name{,-{100..1000..100}x300}.jpg
    done
    tmp/main acct --limit 20000

**The right answer** is 110 files a day, and 81 days, since every day has brought 110 files and all are still there. With 9 thumbnails in place of 10, the program gets it right: 100 a day, and 99 days.

**The program** says "The account gains 10 files a day. A limit of 20,000 files would fill in 899 days." Even its earliest case, 149 days, is too late. The families that it lists are single pictures' thumbnails, called abandoned.

The same happens with one new album a day for 200 days, as `albums/red-oak-lamp/IMG_1000.jpg`. It gets the second row right if the albums are named `album-1/`, `album-2/` and so on.

| Photos in an album | Limit | Right gain a day | Right days | Gain given | Days given | Earliest case |
|-|-|-|-|-|-|-|
| 9 | 50,000 | 10 | 4,799 | 10 | 4,799 | none |
| 15 | 50,000 | 16 | 2,924 | **1** | **over a century** | 5,505 |
| 100 | 50,000 | 101 | 295 | **1** | **29,799** | 21 |
| 200, beside 200,000 old files | 300,000 | 201 | 297 | **1** | **over a century** | 21 |

### Bug 2: one more file turns a monthly factory into "gains under 5% a year"
A job has made 3,000 invoices on the 1st of each month for a year, and one more was made on the 29th of December:

    mkdir -p acct/invoices
    for m in {01..12}; do touch -d "2026-$m-01 12:00 UTC" acct/invoices/invoice-${m}{0001..3000}.pdf; done
    touch -d '2026-12-29 12:00 UTC' acct/invoices/invoice-123001.pdf
    touch -d 2026-01-01 acct/invoices
    tmp/main acct --limit 50000 --as-of 2026-12-30

**The right answer** is growing unchecked, by about 100 files a day, and about 140 days. All 36,001 files came within the last year. Without that one file, the program itself says 103 a day and 135 days.

**The program** says "steady: it gains under 5% a year", "The account gains 1 file in four weeks", and that the limit "would last over a century". No earlier forecast follows. It's the same without `--as-of`, when the last batch is 29 days old.

If one invoice is also made each day, the forecast is 126 days as of the 28th, and over 13,000 as of the 29th, 30th and 31st. Unlike the quarterly job in the list above, this family isn't silent, and the report's words about it are false.

### For the owner to decide
These follow SPEC.md or NOTES.md, but could hurt. I saw each one. In the first four, the limit fills sooner than the main forecast says.

1. **A cache that dates each file by its expiry,** a year ahead. 30,000 such files, 85% of the account, are rightly not judged. But the report ends with a plain "The account doesn't seem to be growing" and "wouldn't fill". I'd have the forecast say how much of the account it leaves out.
2. **An old import hides a new flood.** A family has made 1,000 files a day for 14 days, after 10 a day. That gives 80 days. If it also got 15,000 files on one day 100 days ago, as when a move resets dates, the report says 505 a day and 128 days, with no earlier forecast. It's 65.
3. **A short flood of two kinds of file, with `--as-of`.** 10,000 `.html` and 10,000 `.html.gz` came between 01:00 and 06:00 on that day, and are 80% of the account. Both "seem to be cleaned up", and the limit "would last over a century". Only the earliest case gives the 1 day that 20,000 of one kind get.
4. **A factory that's 34 days old, and under half of the account.** It makes 500 files a day and none is removed, yet the limit "wouldn't fill". Only the earliest case gives the 93 days. At 36 days old it's judged rightly.
5. **Forecasts that err early.** One stuck session from 300 days ago, among 3,000 that are under a day old, changes "over a century" to 13 days. A place's few old files are set aside, but a family's aren't. And if 200 clients' folders take turns to get 50 photos, one folder a day, the report says 700 a day and 42 days. It's 50 a day and 595.

### What else I tried, and found no bug in
- Denied and failing calls, injected into the built program by `strace`. I failed each open, listing and examination of a small survey in turn, with four errors, in 792 runs. Each either exited with 1 and said that it was incomplete, exited with 2, or gave the right report.
- An old Linux, imitated by refusing `openat2` and `statx`. The totals were the same, a top folder that's a link still worked, and folders were opened without following links. Without `getrandom` (before Linux 3.17), it stops at once with 101.
- The mounts below /dev, with and without those two calls. They were named and not entered, and the total matched `find -xdev`.
- 12 drawn accounts, before and after adding 70,000 files from the future or from after the day of `--as-of`. The families' verdicts and the account's paces didn't change.
- 9 to 20 weekly dated backups, a live site in a dated folder, and 500 quiet mailboxes, whose pace was 30% high.
- 50,000 names that are slow to read: 1 s if percent-encoded, and 7 s at worst, for 249 bytes of single letters and dashes.
- Folders named `-`, `-x` or nothing, limits such as `250,000` and `250k`, and options that are repeated or have no value.

I didn't try a bind mount, a real denial of access or a real old kernel. As the issue asked, I didn't go through what README.md calls proved.
