# Podcasts by Their Habits

Directories call a podcast weekly long after it has stopped appearing. This web page lists 26 made-up shows by what each has really released. From dates, lengths and titles alone, it tells a break between seasons from abandonment, says how long catching up would take, and plans what to play each week. The shows run on the real calendar, so the live ones gain episodes as days pass.

The page is for one listener, whom this file and the code call "she". There's no server. Her *profile* is kept in her browser, and holds her settings, her *tray* of chosen shows, and what she has heard.

## Try it

The page is written in Stet, whose pages are experimental and have been tried mostly in Chromium.

    stet run --watch    # serves it at http://127.0.0.1:8080
    stet test           # runs the tests
    stet prove          # proves the claims
    stet release        # writes the site to site/dist

Open that address with a new profile, as in a private window. On a phone, the settings and the tray open from the bar at the bottom.

1. Under "Your week", set "Listening time" to 2 h, and leave the speed at 1×. Each show's card says when she would catch up with that show on its own.
2. Press "Add" on the card of The Lighthouse Tapes. The tray says "This fits your week", and gives a date.
3. Press "Your plan". That show has finished, so on any day this week has Chapters 1 to 3 (27, 29 and 41 minutes) and the first 23 of Chapter 4's 42. Below them it says "120 min in all" and "1,006 min still waiting".
4. Tick each line once it's played.

She can also filter the shows, and open one to see its evidence, look back over its colored history with Rewind, or set "Already heard". On a touch screen, she sets a slider by dragging it sideways, and a tap or a swipe that scrolls leaves it as it was.

## How a show is judged

A show's *feed* lists its releases, each of which is read as a new *episode*, a trailer or a rerun. A *wait* is the days from one episode to the next, and the *silence* is the days since the newest.

- A **break** is a wait of 100 days or more, or one of at least three weeks that's three times as long as the steady waits around it. The **usual break** is their median.
- The **rhythm** is the median of the last 12 waits that aren't breaks. It's irregular if fewer than three in five are close to that.
- A show has **seasons** if neither run of episodes beside its latest break is over a year, and the present run is at most four weeks more than twice the one before. Its **cycle** is the days between those two premieres.
- The **pace** is the minutes that a show adds in a week, rounded up. It's averaged over a cycle, or without seasons over about half a year, but then not back past a wait that was longer than any of the last 12, nor past five late waits in a row if the rhythm is steady.
- A show with seasons has a **forecast**, which repeats the episodes of its latest cycle. A late season is expected to start tomorrow.

A show with episodes has one of five statuses:

- It's **releasing** while its silence is at most a week more than its longest recent wait.
- It's **on a break** until a week past its usual break. If it has none yet, it's allowed a year when its latest title says "season finale".
- After that it's **overdue**, and is still expected back at its old pace.
- Past the limit below, it's **abandoned**, and is expected to add nothing.
- It's **finished**, and adds nothing either, if its latest episode is titled as a series finale.

The filter Active lists the first two, Gone quiet the next two, and Finished the last. An active show is **dependable** if its breaks are of similar length and five in six recent waits were on time, with at least eight to go by. If each season comes all at once, three such breaks will do. A show is to be heard **in order** if most titles are numbered parts or chapters, and if the numbers start over, each story stands alone.

**"Give up after"** sets the limit for the whole page, including a show's history.

- A profile starts on Automatic. The limit is then one and a half times the show's longest wait or allowed break, or 120 days if that's more.
- She can choose 4, 6, 9 or 12 months of 30 days instead, whether that's sooner or later. Her months cut short the week's grace after a usual break, and the year after a first season's finale, so a show can go straight from a break to abandoned.
- With any choice, the limit is never shorter than a wait that the show has come back from. That covers its usual break, a misjudged break, and a first break that's seen by Rewind.

## The tray and its dates

*Her week* is her listening time multiplied by her speed, rounded down to minutes of audio. A show's *backlog* is the minutes of its episodes that are out and that she hasn't heard, less any part that she has ticked.

- **Fit.** Shows fit when her week is more than their paces together. A show on its own gets a date just when it fits. The tray gives dates just when all its shows fit together, and otherwise none, even for one that would fit alone.
- **Dates.** A date is the first day on which her time covers the backlog and the new episodes, which come as forecast, or else evenly at the show's pace. A show with nothing to hear and nothing to come is caught up at once. Past a century, neither a date nor a number of years is given.
- **Her approach.** With "One at a time", a row's date counts its own show and those above it. With "A bit of each", it counts every show's new episodes, and each show's backlog up to the size of its own.
- **Suggestions.** If the tray doesn't fit, it names a show to drop, if dropping one is enough. It suggests a longer weekly time, of up to 20 hours, that would have her done within 52 weeks, unless its dates are already less than 52 weeks away. The filter "Catch up within a year" allows a day more, and goes by each show's own date.
- **"On its own".** While a show is in the tray, the bold date on its card and its page says "on its own", and the small line under it doesn't. "You're caught up" says it too, if the tray's row says otherwise.

## Your plan

The plan has this week and the next seven, from Monday to Sunday. It gives no catch-up dates, but says that she'll fall behind whenever the tray doesn't fit.

- **Time.** Each week has all of her week's minutes, even this one, whatever the day. Unused time isn't carried over.
- **What's waiting.** A show's unheard episodes come oldest first, and its expected minutes behind them, as one line a week that can't be ticked. Those join in the week that they're forecast for. A show with no forecast adds its pace each week, from next week on.
- **One at a time.** The top show takes all that it has waiting, and then the next does, while time lasts.
- **A bit of each.** Each show first gets its *new minutes*, in tray order, while time lasts. With a forecast, those are its episodes of that week, both released and still forecast, so there are none between seasons. Without one, they're its pace. The rest is shared evenly among the shows that still have something waiting.
- **Odd minutes** go to the shows with the least waiting beyond their new minutes, and then to higher rows. For that order, this week's ticked minutes count as waiting.
- **Cuts.** An episode that overruns its show's time is cut, and the show goes on from there in its next week.
- **Ticking.** A tick also ticks that show's earlier lines, and unticking also unticks its later ones. A finished episode counts in "Already heard". Moving that slider forgets the show's part-heard minutes and this week's ticks.
- **Ticked lines** stay as they are until Monday, and use up this week's time and their show's share, whatever she changes. So a week's total can be more than its time, and an episode can have a ticked part and then another. Those of removed shows come last, in the directory's order, and those shows count for nothing in what's still waiting.

## What's proved, and what's only tested

The proofs are about site/src/rules/, for every input on which its functions return, so they don't rule out a panic, such as an overflow from absurd lengths. All that the views draw, put into words or hand to the rules is only tested. The first three rules are those of the brief, SPEC.md.

**1. Trailers and reruns never count as new episodes or as signs of life.**
- Proved: a feed lists each release once, in order of date. No episode is labeled or read as a trailer or a rerun, or has an earlier one's title and length, to within a minute. An unlabeled release of over ten minutes counts unless it's such a repeat.
- Proved: labeled trailers and reruns never change which episodes a feed has. A show's status, rhythm, pace and backlog go by its episodes alone, and each line that she's asked to play is an episode that's out.
- Only tested: the page recognizes labels such as "Encore:", spots a short unlabeled trailer or notice, and reads each of the catalog's releases as what it was made to be.

**2. A silence no longer than a show's usual break is never called abandonment.**
- Proved: it isn't even called overdue, whatever she has chosen. The usual break is the median of the breaks that were found. Those are real waits of three weeks or more, each counted once, and include every wait of 100 days.
- Proved: an abandoned show has been silent for over 120 days, and for longer than any of its waits. Any show is abandoned or finished once its silence passes both 558 days and 1.5 × (its longest wait + 7 days).
- Only tested: the page finds the shorter breaks, recognizes a finale's title, and changes a status on the right day.

**3. No catch-up date is given when new episodes would arrive faster than she listens.**
- Proved: "Fit", "Her approach" and the day that "Dates" describes hold, going by each show's own backlog, pace and forecast.
- Proved: an active or overdue show's pace is the average of its latest episodes, over a cycle or else at most 40 weeks, and it has a forecast just if it has seasons. That pace is above zero unless the latest episode has no length, and is at least its shortest episode for each longest wait, which without seasons is a recent one. Other shows add nothing.
- Only tested: the page finds that recent wait, averages far enough back, forecasts the right episodes, and turns days into a calendar date. Tests compare paces with what the shows go on to release, and dates with simulated listening.

**Giving up, the filters and the history**
- Proved: no show is abandoned before her months have passed, and after them each is, unless it's finished or has come back from a wait as long. Automatic goes by the page's own limits.
- Proved: her months never abandon a show that Automatic calls releasing, finished or without episodes. One that they don't abandon has Automatic's status, or is overdue where Automatic would have given up. Changing her choice never changes her tray, what she has heard, her ticks or her backlog.
- Proved: Active, Gone quiet and Finished list just their statuses, other filters only narrow them, Dependable lists only active shows, and "Catch up within a year" lists no later date.
- Proved: the colored history covers each day since the first episode once, with the status that Rewind gives.
- Dependability, listening order, searching by words and sorting are only tested.

**The tray**
- Proved: no show is there twice. Adding, removing or moving one keeps the others in order, and a moved show lands in front of the one that was named. The rows are those of her shows that the directory still has, in her order.
- Proved: the suggested time, or dropping the suggested show, does what the tray says.
- Dragging by mouse, finger and keyboard is only tested.

**The plan**
- Proved: each week asks for exactly what her ticks have left of its time, or for all that's waiting if that's less. What's waiting starts as the backlog, falls by what's planned, and rises by the forecast or the pace. No show is left out that's in her tray or has ticks.
- Proved: new minutes and the sharing follow "Your plan" to the minute. A show's lines go on exactly from where she is, week after week, with expected minutes only after all that's out.
- Proved: with no ticks this week and no forecast in her tray, none of a show is waiting on the Sunday of its date's week or any later one, with either approach and at any speed.
- Proved: a tick adds just its lines and moves her to their end, and unticking drops a line and the later ones and moves her to its start. So a tick can be taken back, and neither touches another show's progress or this week's ticks for it. Ticked minutes come off their own show's share, and change no other.
- Only tested: a tick moves no line of any week, a box ticks the right lines, and a week with ticks hands the right figures to the sharing. Each show is listed once and in order, and each week has the right Monday and totals. A slow model checks the plan over random ticks, changes and days.
- Only tested: with seasons, "A bit of each" lets no show fall further behind in a week that has time for all that's new.

**Saving is only tested.**
- Her profile outlasts a reload, and her tabs share it. An older profile opens whole, on Automatic if it has no other choice. A saved week, choice of months, tray and ticks are checked as they're read, and if any fails, the whole profile is replaced by a new one.
- Scrolling never changes anything that's saved, though a swipe from a tray row's handle drags the row instead. Swipes are tested from each slider and from the controls of a show's page, the plan and the phone's sheet, with Chromium's emulated touch and no real phone.

## Limits

- **A date has no margin.** A pace is an estimate, so a show that turns out faster can still get a date. If her week is close to the pace of an irregular show, such as Lab Accidents, the date can be years early, or never come.
- **A faster schedule is followed late.** The pace follows once that's the show's steady rhythm, which takes 8 to 12 waits. With seasons, it follows when the present run stops looking like a season, or after a whole cycle. Until then she may get a date that the new schedule outruns.
- **A show with seasons fits by its average,** breaks included. If it outruns her only mid-season she still gets a date, and a later season may put her behind again. The tray's chart joins the dates with straight lines, so it doesn't show a season's rise.
- **A season that takes most of her week can make the plan later than a date.**
- **The plan expects the pace of a show with no forecast even while it's on a break,** as with Owl Hours on 9 Jan 2027.
- **A holiday inside a season is a break** if it lasts three weeks, so it can become the usual break. The wait between seasons is then called overdue, and after a first season abandoned as soon as 120 days, even with a finale. No show in the catalog takes holidays.
- **A show is dependable after one unannounced hiatus** if it's punctual otherwise, since one break has no other to differ from.
- **Some titles are misread.** A rerun whose title has changed at all and has no known label, such as "Salt, revisited", counts as an episode and a sign of life. So does an unlabeled notice of over four minutes, or one that comes before a show's first episode. In the other direction, an episode called "Eat, Sleep, Repeat" is taken for a rerun, and one called "Season 2 preview" for a trailer. The catalog has none of these.
- **Sorted oldest first, a feed lists one day's episodes backwards,** as with Paper Trail. The plan has them in the right order.

## The code

In site/src/, catalog/ makes up the shows, rules/ infers and plans, and views/ draws. directory.stet and mine.stet hold the state.

In rules/, feed.stet reads the releases, and habits.stet judges a show. listener.stet has her week, dates.stet has fit and dates, outlook.stet has the tray's rows and suggestions, and plan.stet works out Your plan. A claim usually opens the function that it's about. claims/ has the rest for habits and the plan, and proofs/ has the longer lemmas. Spec functions and slow models look like copies of the code on purpose, so keep each apart from what it checks.

A test sets up a listener with `choosing`, from rules/helpers.tests, and opens the page for her with `open_as`, from views/page_helpers.tests. Only mine.tests writes out the saved JSON.

Every slider is a `Slider`, from views/slider.stet, since a bare one jumps under a scrolling finger. The page uses Stet's look, icons, data_table, sortable, dialog, toasts and tooltips. The plan is a checklist with nothing to sort or filter, so it isn't a data_table. The page leaves out tabs, since the filters are toggles on one list; combobox, since the search filters in place; menus, since a plain select holds the five choices of when to give up; range_slider, since each slider has one thumb; panes, since the side panel has one good width; and zoomable, since a year fits on a row.
