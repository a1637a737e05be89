# Reviews

## 9 Jan 2027, of 5527403

**Tried.** In page tests, most of them in Chromium: all five choices of when to give up, with Rewind; ticking and unticking across two tabs, reloads, time zones and changes of choice; emptying the tray and undoing it, on a phone too; full storage and an unreadable profile; odd searches and addresses; and every show in the tray, from 15 minutes to 20 hours a week. Through the rules: each show's status and pace for the next three years, its dates against what it goes on to release, and about 7,000 tray dates against the plan carried forward. The rules' tests also pass as JavaScript. I saw no panic, no lost data from normal use, and no proved claim broken.

### Bug: with "A bit of each", following the plan misses the tray's dates

The plan was asked for as what to play to meet the tray's date, and the two are side by side. So if she plays all that it asks, and the shows go on as expected, she should be caught up by the row's date. Each case starts on Monday 1 Mar 2027, at 1×, with "A bit of each", the tray in this order, and nothing else heard.

| Her week and tray | The row says | What the plan does |
|-|-|-|
| 3 h 15 min. Dice & Daggers, and Tide Tables with 125 heard | Tide Tables by 28 Jun 2027 | Ticking every line each Sunday, she's first caught up on 10 Oct, 15 weeks late. |
| 4 h. Salt & Empire with 76 heard, Dice & Daggers, and Deep Field | Salt & Empire by 4 Apr 2027 | It gets 36 minutes a week, less than its season adds. Ticking every line, she goes from 59 minutes behind to 97 on 4 Apr, and is first caught up on 16 May. |
| 3 h. Dice & Daggers, Ferment, and The Lighthouse Tapes with 31 heard | The Lighthouse Tapes by 11 Feb 2028 | None of the eight weeks has a minute of it, though the date counts on an even share of her spare time. |

Each time the tray fits, and nothing warns her. The plan shares its minutes as README.md says, so the owner may have to choose which of the two gives way. With "One at a time", the plan reached every date that I tried by the end of the following week.

### For the owner to decide

These are gaps that README.md or a claim names. I tried each.

- **A show that really outruns her can get a date,** since its pace is an estimate with no margin. On 9 Jan 2027, at 15 minutes and 1.5× (22.5 of audio) and three episodes behind, Lab Accidents says 24 Feb 2028. It's paced at 21 but goes on to add 24 a week, and in ten years she never catches up. On 1 Jun 2027, at 15 minutes and one behind, Two Dads, No Plan says 8 Jan 2028, and the truth is August 2032.
- **A date can fall in a season that has put her behind again.** On 1 Mar 2027, at 15 minutes with 129 heard, Tide Tables says 6 Sep 2027. She's caught up on 14 March, and is over four hours behind on 6 September.
- **Her months don't cut a usual break short,** which is README.md's open question. On 9 Jan 2027, at 4 or 6 months, Owl Hours has been silent for 193 days, and is still "On a break" and "Dependable" on the strength of one unannounced hiatus.
- **An unreadable profile is replaced without a word.** One unknown choice of months in it opened the page with an empty tray and her settings gone. That takes a hand edit, or a rollback from a later version.
- **Feeds that the catalog doesn't have are misjudged.** A show that's been dead for 13 months is "Releasing" after a retitled rerun, a rerun that's two minutes longer or shorter, or a five-minute notice. A first season with a three-week holiday is "Abandoned" 121 days after its finale. A weekly show that has been daily for six days is paced at 50 minutes a week, and not 280.

## 9 Jan 2027, a second review, of 7a33ec3

**Tried.** The released site in Chromium, with touch, mouse and keyboard: scrolling on a phone; the feed table's search and sorting; Back, with filters and from one show to another; a frozen tab and one restored by Back; five locales, with other calendars; widths from 320 to 1,280; and every show in the tray on a slowed processor, today and in 2037. Through the rules: each show's rhythm, seasons, order and dependability after every episode until 2031, the suggested weekly time for every pair of shows, and speeds that give a fraction of a minute. I saw no panic, nothing slow, and no proved claim broken. The code hasn't changed, so the first review's bug is still there.

### Bug: on a phone, scrolling a show's page can overwrite what she has heard and erase her ticks

1. With a new profile, on a touch screen of 390 by 800, add The Lighthouse Tapes. In Your plan, tick this week's last line, which ticks seven. The show's page now says "6 of 32 episodes" and "Chapter 7: The Locked Wing, from minute 23".
2. On that page, scroll with a finger that happens to land on the "Already heard" track, well away from its thumb, and goes straight up. In a page test, after `add_touch_screen()`, that's `finger_down("Already heard", 220.0, 12.0)`, `finger_move("Already heard", 220.0, -200.0)` and `finger_up()`.

**The right answer:** the page scrolls, and her progress stays. The ticket has it forgotten when she moves the slider, and she only scrolled. The track spans the panel, and she has to pass it to reach the feed.

**What it did:** the page scrolled, and also saved "23 of 32 episodes", with Chapter 24 next. Her seven ticks and her 23 minutes were gone, also after a reload, and on 1 Mar 2027 her date went from 27 to 11 March. There's no notice and no Undo. Even if she remembers the 6 and puts it back, Chapter 7 starts over, and the plan asks for 240 more minutes in a week that she has used up.

The same swipe on "Listening time", in the phone's sheet, changed her 4 h to 16 h 15 min. A bare slider in Chromium also jumps under such a swipe, but here the jump is saved over her only record. I saw this with emulated touch, and had no real phone.

### For the owner to decide

Each is on 9 Jan 2027, on Automatic and "One at a time". All but the last follow README.md.

- **"One at a time" can miss its date too, at a speed that gives a fraction of a minute.** The plan rounds her week down, and the date doesn't. At 15 minutes and 1.25×, The Lighthouse Tapes says 5 Mar 2028, and ticking every line each Sunday ends on 19 March. At 15 minutes and 1.5×, with 54 heard, Two Dads, No Plan "fits" and says 10 Nov 2029, but all eight weeks end with the same 52 minutes waiting, and nothing says that she isn't gaining.
- **A date can be months too late while a show is between seasons.** At 30 minutes and 1×, with Paper Trail (35 heard) above Small Wonders (209 heard), the second row says 11 Aug 2027. The plan beside it has nothing waiting by 14 February, and Paper Trail isn't due back until October.
- **The plan expects minutes of a show that's said to be away.** Owl Hours' page says "Expect it back around 2 Feb 2027". With all 162 heard, the plan expects 24 minutes of it in each of the three weeks from 11 January.
- **A show that releases a season at once is never "Dependable".** Paper Trail has come exactly every 52 weeks since 2021, and still hasn't the tag in 2031, since only waits inside a season count.
- **Sorted oldest first, the feed lists such a season backwards.** Paper Trail's table goes from part 6 down to part 1 in each season, though it's to be heard in order. The plan has the right order.
