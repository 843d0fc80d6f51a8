# Reviews

Each tells of the commit that it names. Since then, the first review's bugs 1 to 3 and both of the second's have been fixed, as have the slips that made a note in a typed file, and adding "Swallow; Swift" under Birds. The first review's bug 4, on punctuation, is still open.

## 9 January 2027, of bc5be2c

I drove the built page in Chromium, with its clock at 25 May 2027 unless another day is given. Each input starts from an empty diary, and its rows are imported under the heading `date,minutes,complete,birds,note`.

I tried the ticket's first two cases, odd names and lengths in the form and in Rename, Undos out of order, two tabs, full storage, a reload during a save, malformed and repeated files, dates from 1900 and 29 February, and twenty springs of daily walks with forty birds, where nothing took more than a few seconds.

On 24 random diaries, north and south, I checked the proved rules against the screens: 45 arrivals, 28 overdue birds, added incomplete lists, and a renaming with its Undo straight afterwards. None was broken.

### Bugs, worst first

**1. Undoing the earlier of two renamings erases a sighting.**

    2027-05-01,60,yes,Swallow; Swifts,
    2027-05-08,60,yes,Swift,

- *Input:* Rename Swallow to Swift, as a slip, and then Swifts to Swift. While both toasts show, which is for ten seconds, press Undo on "Renamed Swallow to Swift".
- *Right answer:* 1 May still has a Swift, whether or not Swallow comes back. She logged one that day, and README.md says that Undo keeps whatever you've done since.
- *What it did:* 1 May lists only Swallow, with no warning, so that complete list now counts as a miss. Swift reads "Arrived 26 Feb – 4 May", which ends after the sighting that she logged. Pressing the other Undo doesn't bring it back, and nor does a reload.

**2. Typing the full name of a bird with a comma in it logs two other birds.**

    2026-05-01,60,yes,Lesser Whitethroat,

- *Input:* Rename it to "Whitethroat, Lesser", which is accepted. Log a complete list today, type `Whitethroat, Lesser`, press Enter and save. The same happens if the name came from an import.
- *Right answer:* The walk has her bird, or else the page refuses such a name. README.md says that typing a bird's full name never logs a different bird.
- *What it did:* It listed Whitethroat and Lesser Whitethroat, saved with no question, and said "First Whitethroat and Lesser Whitethroat of the spring!" Her own bird reads "Needs a look", and the walk counts as a miss for it.

**3. Undo after correcting a renaming brings back an empty bird, which reads overdue.**

- *Input:* A complete list of 60 minutes on each day from 20 April, with "Swifts" on each from 3 May. Give Swifts the usual date "About 5 May". Rename it to "Swfit", and that to "Swift". Press Undo on the first toast.
- *Right answer:* There's one bird, with the 23 walks and the usual date, under one name or the other. The ticket says that one Undo takes back the whole renaming, and she has only ever had one bird.
- *What it did:* Swift keeps the walks, Swifts comes back on none, and the headline is "Swifts is overdue." Pressing the second Undo too leaves Swfit with the walks and Swifts still overdue, also after a reload.

**4. Some punctuation makes another bird.**

    2027-05-01,60,yes,Swift…,
    2027-05-02,60,yes,«Swift»,
    2027-05-03,60,yes,Swift。,

- *Right answer:* All three are Swift, as `Swift...` and `“Swift”` are. README.md says that names are matched without their punctuation.
- *What it did:* It asked about three new names, and then made three birds. The form and Rename take "Swift…" for a new name too.

### For the owner to decide

README.md names these gaps, or an owner could have wanted them, but each could hurt.

- **One long walk can make a Swift due in February.** Ten first dates of 1–8 May, on incomplete lists from 2017 to 2026, give "usually 24 Apr – 8 May". Add a complete list of 435 minutes without it on 3 May 2026, the day before that year's sighting. On 1 April 2027 it's then due, "21 Feb – 1 May", and every old window starts on 21 February. With 10 minutes in place of 435, 2026 alone reads "20 Feb – 22 Apr". The bird's page doesn't say that these are rough.
- **A usual date can make things worse.** Giving those ten first dates "About 5 May" moves the usual dates to 12 Apr – 5 May. With just one sighting, on 5 May 1990, it gives 13 Mar – 11 Jun.
- **A shy bird can be overdue on the starting guess.** Give a Grasshopper Warbler that she has never found "About 20 Apr", and log one complete list of 435 minutes on 8 May. Its card says that 7 h 15 min "would find it nine times in ten", and not that this is a guess.
- **The export isn't a whole backup.** A Blackcap with a start date and a winter sighting read "Arrived 2 Apr". Exported and imported into an empty diary, it read "Arrived by 10 Feb". The footer tells her to export, and doesn't say that her choices are left behind.
- **An old name comes back easily.** Rename Swift to "Common Swift", and log "swift". Since that's in the field guide, it's saved with no question, as a second bird, and counts as a miss for the first. An export from before the ticket's first case asks, and then turns 36 walks into 59.
- **A merger can drop her choices for ones that she never made.** In the ticket's fourth case, one "Chiffchaff?" from October 2020 is enough to lose the start date, and the bird reads "Arrived by 10 Feb". The dialog says whose choices win, but not what they are. Undo is offered for only ten seconds.
- **A renaming can be half saved.** I reloaded straight after renaming a bird on 870 walks, and agreed to the browser's question. The walks kept the old name, and the start date had gone to the new one. With local storage full, the page warned, and after a reload it was the other way round.
- **A slip in a hand-typed file can turn birds or walks into a note, unasked.** `2027-05-01,60,yes,Swallow, Swift` is a complete list without Swift. A ditto mark (`"`) as the note of two rows makes the second walk the first one's note.
- **Undoing an import also deletes any of its walks that she has edited since,** with no question.
- **A start date doesn't limit "Here already, unseen".** On 20 February, a Blackcap with the start date 1 March, "About 25 Feb" and one sighting on 2 March 2026 was "due in 9 days", and 30% likely to be here.

## 9 January 2027, second review, of 0443ff2

The code is as it was, so everything above still stands, and I looked elsewhere. I drove the built page in Chromium with mouse, key and touch events. As above, each input starts from an empty diary, and the clock is at 25 May 2027 unless another day is given.

I tried correcting names in the walk form, double clicks and taps, a held Backspace, repeated Escapes, Back with a half-written walk, a phone's keyboard, a small phone in dark mode, four other locales and time zones, a clock that jumps, a subfolder of a plain HTTP host, names with `&`, `#` or `%` in their links, searching and sorting the tables, thirteen odd files, long gaps between springs, leap years and steep shifts. A file of 3,588 walks with 150 birds, all in lower case, imported in about four seconds.

### Bugs, worst first

**1. Just after the computer wakes, a walk is saved under the day on which it went to sleep.**

- *Input:* Leave the page open on 1 May, and wake the computer on 8 May. Within a minute, press Log a walk. Give 60 minutes, Swift and Complete list, leave the date as offered, and save. To stand for the sleep, I moved the page's clock on without running its timers, and pressed the button five seconds later.
- *Right answer:* The form offers 8 May, which is today by the computer's clock.
- *What it did:* It offered 1 May, and still did a minute later. It said "Walk saved. First Swift of the spring!", and under the heading "Saturday 8 May 2027" the Swift read "Arrived by 1 May". The export has 2027-05-01. If she notices and types 8 May within that first minute, it's refused with "That date hasn't come yet."

**2. An old notebook puts this spring's dates weeks away from any that she has recorded, with no warning.**

- *Input:* Today is 20 May 2027. In each year from 1995 to 2002 there's a complete list of 60 minutes on every day from 15 April to 31 May. Swift is on each from 10, 8, 8, 7, 4, 5, 3 and 2 May, in that order of years. There's one more walk, `2027-05-06,60,yes,Swift,`.
- *Right answer:* A window that reaches early May, or else words to say that it's a guess from a trend that ended 25 years ago. SPEC.md asks for a plausible window, and the page itself puts all eight earlier arrivals between 2 and 10 May. The same walks in 2019 to 2026 give 28 Apr – 5 May.
- *What it did:* "It probably came 26 Mar – 18 Apr, and you first found it on 6 May." With the eight dates rising (2, 3, 5, 4, 7, 8, 8 and 10 May) and no walk in 2027, it says "Usually comes 22 May – 14 Jun, so it's due in 2 days", though it has never come after 10 May. Giving it "About 5 May" doesn't change those dates. Every one of these springs was watched, so the warnings about old first dates don't cover this.

### For the owner to decide

- **Correcting a name in the form can cost a sure sighting.** On a walk with "Swallow; Swift?", rub out the Swift with six Backspaces, so that the field is empty, and enter Cuckoo. It's saved as "Cuckoo?". On a walk with "Swfit; Swift?", correct the sure Swfit to Swift. Only "Swift?" is left, though README.md says that Rename would make it sure.
- **A bird that passes through can be said to have come weeks before she met it.** Take daily complete lists from 25 March to 8 April in 2024 to 2026, with a Ring Ouzel from 5, 6 and 4 April, and then one on 2 May 2027. "It probably came 30 Mar – 10 Apr", though the page takes it to stay for seven days.
- **A leap year makes a trend out of the same date.** First sightings on 1 May in 2024, 2025 and 2026 give "First sightings alone, days a year: 0.5 earlier". 20 April in 2022, 2023 and 2024 gives "0.5 later". The usual dates go by day and month.
- **A shift can't be more than three days a year, and nothing says so.** With daily walks, and a Swift that's five days earlier in each of eight springs, Years says "About 2.1 days earlier", from "3.0 earlier to 1.1 earlier". It has 5.0 for first sightings alone, under words that put such a difference down to her hours out.
- **A start date close to the true arrival makes the windows worse.** README.md says that this isn't measured. I simulated 96 springs of weekly walks, with a bird found on half of them. For one that comes about 6 April, the start date 1 April cut the windows that held the true day from 88 to 75. A start date one or two weeks before the arrival did no harm in the two other cases that I tried.
- **An early doubtful sighting can be missing from the bird's page.** With a Swift on 5 May 2026 and "Swift?" on 20 March 2027, the second has no mark and no words, since it's off the chart's edge. README.md says that the page shows its springs walk by walk.
- **Birds makes some changes with no question and no Undo.** × removes a bird that's on no walk, with its usual date. Adding "Swallow; Swift" makes one bird, "Swallow Swift", though Rename refuses a semicolon.
- **The page can refuse its own export for some hours after a journey west.** A file with a walk of 26 May, exported in Auckland, was refused whole in Honolulu, where it was still 25 May.
