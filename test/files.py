# Makes and dates files for the scripts. helpers.sh says how to use it.
import datetime, os, random, sys, time

WORDS = "red lamp kitchen table garden window blue chair river stone".split()
NOW = time.time()


def worded(number):
    return "-".join(WORDS[int(digit)] for digit in f"{number:04}")


def date_of(when):
    if "T" in when:
        return datetime.datetime.fromisoformat(f"{when}+00:00").timestamp()
    return NOW - float(when) * 86400


def fill(patterns, each, *whens):
    random.seed(repr((patterns, whens)))
    number = 0
    for turn, when in enumerate(whens):
        date = date_of(when)
        for at in range(int(each)):
            paths = patterns.format(
                number=number, words=worded(number), hex=f"{random.getrandbits(128):032x}",
                title=worded(turn), photo=1000 + at)
            for path in paths.split():
                if not os.path.isdir(os.path.dirname(path)):
                    os.makedirs(os.path.dirname(path))
                os.mknod(path)
                os.utime(path, (date, date))
            number += 1


def date_folders(top, when):
    for folder, subfolders, files in os.walk(top, topdown=False):
        if when == "oldest":
            date = min(os.stat(f"{folder}/{name}").st_mtime for name in subfolders + files)
        else:
            date = date_of(when)
        os.utime(folder, (date, date))


{"fill": fill, "date_folders": date_folders}[sys.argv[1]](*sys.argv[2:])
