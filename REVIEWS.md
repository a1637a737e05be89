# Reviews

## 9 Jan 2027, of 5527403

**Tried.** In page tests, most of them in Chromium: all five choices of when to give up, with Rewind; ticking and unticking across two tabs, reloads, time zones and changes of choice; emptying the tray and undoing it, on a phone too; full storage and an unreadable profile; odd searches and addresses; and every show in the tray, from 15 minutes to 20 hours a week. Through the rules: each show's status and pace for the next three years, its dates against what it goes on to release, and about 7,000 tray dates against the plan carried forward. The rules' tests also pass as JavaScript. I saw no panic, no lost data from normal use, and no proved claim broken.

### Bug: with "A bit of each", following the plan misses the tray's dates

The plan was asked for as what to play to meet the tray's date, and the two are side by side. So if she plays all that it asks, and the shows go on as expected, she should be caught up by the row's date. Each case starts on Monday 1 Mar 2027, at 1×, with "A bit of each", the tray in this order, and nothing else heard.

| Her week and tray | The row says | What the plan does |
|-|-|-|
| 3 h 15 min. Dice & Daggers, and Tide Tables with 125 heard | Tide Tables by 28 Jun 2027 | Ticking every line each Sunday, she's first caught up on 10 Oct, 15 weeks late. |
| 4 h. Salt & Empire with 76 heard, Dice & Daggers, and Deep Field | Salt & Empire by 4 Apr 2027 | It gets 36 minutes a week, less than its season adds. Ticking every line, she goes from 59 minutes behind to 97 on 4 Apr, and is first caught up on 16 May. |
| 3 h. Dice & Daggers, Ferment, and The Lighthouse Tapes with 31 heard | The Lighthouse Tapes by 11 Feb 2028 | None of the eight weeks has a minute of it, though the date counts on an even share of her spare time. |

Each time the tray fits, and nothing warns her. The plan shares its minutes as README.md says, so the owner may have to choose which of the two gives way. With "One at a time", the plan reached every date that I tried by the end of the following week.

### For the owner to decide

These are gaps that README.md or a claim names. I tried each.

- **A show that really outruns her can get a date,** since its pace is an estimate with no margin. On 9 Jan 2027, at 15 minutes and 1.5× (22.5 of audio) and three episodes behind, Lab Accidents says 24 Feb 2028. It's paced at 21 but goes on to add 24 a week, and in ten years she never catches up. On 1 Jun 2027, at 15 minutes and one behind, Two Dads, No Plan says 8 Jan 2028, and the truth is August 2032.
- **A date can fall in a season that has put her behind again.** On 1 Mar 2027, at 15 minutes with 129 heard, Tide Tables says 6 Sep 2027. She's caught up on 14 March, and is over four hours behind on 6 September.
- **Her months don't cut a usual break short,** which is README.md's open question. On 9 Jan 2027, at 4 or 6 months, Owl Hours has been silent for 193 days, and is still "On a break" and "Dependable" on the strength of one unannounced hiatus.
- **An unreadable profile is replaced without a word.** One unknown choice of months in it opened the page with an empty tray and her settings gone. That takes a hand edit, or a rollback from a later version.
- **Feeds that the catalog doesn't have are misjudged.** A show that's been dead for 13 months is "Releasing" after a retitled rerun, a rerun that's two minutes longer or shorter, or a five-minute notice. A first season with a three-week holiday is "Abandoned" 121 days after its finale. A weekly show that has been daily for six days is paced at 50 minutes a week, and not 280.
