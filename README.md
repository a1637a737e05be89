# Podcasts by Their Habits

A directory of 26 made-up podcasts that goes by what each has released, and not by how it's listed. From dates, lengths and titles alone, it infers a show's rhythm, seasons, reruns and listening order, and whether a silence is a break or the end. The shows run on the real calendar, so the live ones gain episodes as days pass.

- Set your weekly listening time and playback speed. Each card says when you'd catch up with that show on its own.
- Say how long a silence makes you give up on a show, or leave that to the page.
- Filter for active, dependable or finished shows, or those that have gone quiet.
- Add shows to your tray to see whether they fit together and when you'd catch up with each, one at a time or all at once.
- Open Your plan, from the tray, to see what to play each week and tick it off.
- Open a show to see the evidence, rewind its history, or mark what you've heard.

Your week, when you give up, your tray, progress and ticks are kept in your browser. There's no server.

On a touch screen, a slider is set by dragging it sideways. A swipe that scrolls leaves it as it was, and so does a tap.

The page is written in Stet, whose pages are experimental and have been tried mostly in Chromium.

    stet run --watch    # serves it at http://127.0.0.1:8080
    stet test           # runs the tests
    stet prove          # proves the claims
    stet release        # writes the site to site/dist

## Giving up on a show

- **"Give up after"** is Automatic, or 4, 6, 9 or 12 months of 30 days. A profile starts on Automatic, and so does one that was saved before there was a choice. "How a show is judged", below, gives Automatic's limit.
- **With a number of months,** a show is abandoned once it has been silent for longer than that, whether Automatic's limit is sooner or later. One that Automatic would have given up on is overdue until then.
- **A usual break is still never abandonment.** As on Automatic, nor is any silence as short as one that the show has come back from, which covers a misjudged break, and a first break that's seen by Rewind. Her months do cut short the week's grace after a usual break, and the year after a first season's finale, so a show can go straight from a break to abandoned.
- **The whole page follows her choice,** with Rewind and the colored history. An overdue show is expected back at its old pace, and an abandoned one adds nothing. A finished show, and one with no episodes, stay as they are.
- **Changing it** never changes her tray, what she has heard or what she has ticked.

## Your plan

- **Weeks.** The plan has this week and the next seven, Monday to Sunday. Each has her time multiplied by her speed, rounded down to minutes of audio. Fit, dates and the tray's suggestions go by the same figure. This week has all of that, whatever the day, and unused time isn't carried over.
- **What's waiting.** A show's unheard episodes come oldest first, and its expected minutes behind them, as one line a week that can't be ticked. A seasonal show's join in the week that they're forecast for. Any other show adds its pace each week, from next week on.
- **One at a time.** The top show takes all that it has waiting, then the next, while time lasts.
- **A bit of each.** Each show first gets its new minutes for that week, in tray order, while time lasts. For a show with a forecast, those are its episodes of that Monday to Sunday, both released and still forecast, so none between seasons. For any other they're its pace. The rest is shared evenly among those that still have something waiting.
- **Odd minutes** go to the shows with the least waiting beyond their new minutes, and then to higher rows. For that order, this week's ticked minutes count as waiting.
- **Cuts.** An episode that overruns its show's time is cut, and the show goes on from there in its next week.
- **Ticking.** A tick also ticks that show's earlier lines, and unticking also unticks its later ones. A finished episode counts in "Already heard", and a part's minutes come off the backlog everywhere.
- **Ticked lines** stay as they are until Monday, and use up this week's time and their show's share, whatever she changes. So a week's total can be more than its time, and an episode can have a ticked part and then another. Those of removed shows come last, in the directory's order, and those shows count for nothing in what's still waiting.
- **Moving "Already heard"** forgets that show's part-heard minutes and this week's ticks.
- The plan gives no catch-up dates. It says that she'll fall behind whenever the tray doesn't fit.

While a show is in the tray, the bold date on its card and its page says "on its own", and the small line under it doesn't. "You're caught up" says it too, if the tray's row says otherwise. A wait of over a century is never given in years. The tray suggests no more time if its dates are already less than 52 weeks away.

## Limits

- **A tray that doesn't fit as a whole gives no dates,** even for a show that would fit alone. Nor is there a date when episodes arrive exactly as fast as she listens.
- **Whether a seasonal show fits goes by its average** from one premiere to the next, breaks included. If it outruns her only mid-season she still gets a date, which is the first day that she's caught up if it repeats its latest cycle. A later season may put her behind again. An overdue show is assumed to come back at its old pace, and a late season to start tomorrow.
- **A season that takes most of her week can make the plan later than a date.** The plan is only sure to meet the dates if no show in her tray has a forecast.
- **The plan expects the pace of a show with no forecast even while it's on a break,** as with Owl Hours on 9 Jan 2027.
- **A faster schedule is followed late.** The pace follows once that's the show's steady rhythm, which takes 8 to 12 waits. A seasonal show's is followed when its present run stops looking like a season, or after a whole cycle. Until then it's averaged with its slower past, so she may get a date that the new schedule outruns.
- **A date has no margin.** It assumes that the show goes on as it has. If her time is close to the pace of an irregular show, such as Lab Accidents, the date can be years early, or never come.
- **A holiday inside a season is a break** if it lasts three weeks, so it can become the usual break. The wait between seasons is then called overdue, and after a first season abandoned as soon as 120 days, even with a finale. No show in the catalog takes holidays.
- **A show is dependable after one unannounced hiatus** if it's punctual otherwise, since one break has no other to differ from.
- **A show that has no usual break yet** gets a year on Automatic if its latest title says "season finale". Otherwise it's overdue, and is called abandoned after 120 days at the soonest.
- **Some titles are misread.** A rerun whose title has changed at all and has no known label, such as "Salt, revisited", counts as an episode and a sign of life. So does an unlabeled notice of over four minutes, or one that comes before a show's first episode. In the other direction, an episode called "Eat, Sleep, Repeat" is taken for a rerun, and one called "Season 2 preview" for a trailer. The catalog has none of these.
- **Sorted oldest first, a feed lists one day's episodes backwards,** as with Paper Trail. The plan has them in the right order.

## The rules, and what's proved

The proofs are about the functions in site/src/rules/, for every input on which they return. They don't rule out a panic, such as an overflow from absurd lengths. They stop at the views, so all that's drawn or put into words is only tested. A saved week, choice of months, tray and ticks are checked as they're read, and if any of them fails, the whole profile is replaced by a new one.

**Trailers and reruns never count as new episodes or as signs of life.**
- Proved: a feed lists each release once, in order of date. Nothing that's labeled or read as a trailer or a rerun is among its episodes, and nor is a second release with the same title and length, to within a minute.
- Proved: two feeds that differ only in labeled trailers and reruns have the same episodes. Two feeds with the same episodes get the same status, rhythm and pace, whatever else is in them.
- Proved: an unlabeled release of over ten minutes always counts, unless it has the title and length of an episode that was out by then.
- Proved: a backlog is the minutes of that show's episodes that are out, after the number that she has heard, less any part that she has ticked of the next.
- Only tested: recognizing labels such as "Encore:", and spotting an unlabeled trailer or notice of ten minutes or less.
- Only tested: that each of the catalog's releases is read as what it was made to be. Limits, above, has the titles that would be misread.

**A silence no longer than a show's usual break is never called abandonment.**
- Proved: such a silence isn't called abandoned, or even overdue, whatever she has chosen. The silence runs from the newest episode. The usual break is the median of the breaks that were found. Each of those is a real wait of three weeks or more, none is counted twice, and every wait of 100 days is among them.
- Proved: in case the breaks were misjudged, an abandoned show has also been silent for over 120 days, and for longer than any silence that it has come back from.
- Proved: a dead show isn't kept alive. It's abandoned or finished once its silence has passed both 558 days and 1.5 × (its longest wait + 7 days).
- Proved: a show's colored history covers each day from its first episode until today, once, with the status that rewinding to that day gives.
- Proved: with no other filter on, Active lists just the shows that are releasing or on a break, Finished the finished ones, and Gone quiet the overdue and abandoned ones. Other filters only narrow those lists, and Dependable lists only active shows.
- Only tested: which waits of under 100 days stand out as breaks, recognizing a finale's title, and the exact day on which a status gives way to the next, other than at the end of her months.

**With a number of months, no show is called abandoned before they have passed.**
- Proved: an abandoned show's newest episode is more than 120, 180, 270 or 360 days old, as she chose. Past that, a show is abandoned unless it's finished, or has come back from a silence as long.
- Proved: her choice never abandons a show that Automatic calls releasing, finished or without episodes. A show that it doesn't abandon has Automatic's status, or is overdue where Automatic would have given up.
- Only tested: that the page hands her choice to the cards, the tray, the plan, Rewind and the colored history.

**On Automatic, every status is as it was before there was a choice.**
- Proved: on Automatic, a silence is judged by the page's own limits.
- Only tested: that those limits and the statuses are what they used to be, and that an older profile opens whole, on Automatic.

**Changing her choice never changes her tray, what she has heard or what she has ticked.**
- Proved: it changes nothing else in her profile, and her place in a show and her backlog are the same under any choice.
- Only tested: saving it, and sharing it between tabs.

**No catch-up date is given when new episodes would arrive faster than she listens.**

The proofs go by a show's pace, which is an estimate of the minutes that it adds in a week. A show that turns out faster than its pace can still get a date.
- Proved: a show on its own gets a date just when she hears more in a week, in whole minutes, than its pace. A tray's shows get dates just when she hears more than their paces together.
- Proved: the date is the first day on which her time covers the backlog and the new episodes, with seasons coming as forecast and other shows evenly at their paces. A show with nothing to hear and nothing to come is caught up at once.
- Proved: with "One at a time", a row's date counts its own show and those above it. With "A bit of each", it counts every show's new episodes, and each show's backlog up to the size of its own. Each row's backlog, pace and forecast are its own show's.
- Proved: a show that's releasing, on a break or overdue has a pace that's the weekly average of its latest episodes, rounded up. Any other show is expected to add nothing. With seasons, the average covers as many days as lay between its last two premieres, and the show has a forecast. Without them it covers 40 weeks at most.
- Proved: that pace is above zero, unless the latest episode has no length. It's also no less than if the show put out only its shortest episode, each time after its longest wait. For a show without seasons that's its longest recent wait, and finding it is only tested.
- Proved: "Catch up within a year" lists only shows whose date, on their own, is within a year. The weekly time that the tray suggests brings all its dates within a year, and the rest do fit without the show that it suggests dropping.
- Only tested: how far back the average goes for a show without seasons, and so following a change of schedule; which episodes a forecast expects, and when; and turning a number of days into a calendar date. Tests compare the paces with what the made-up shows go on to release, and the dates with an hour-by-hour simulation and with generated seasonal shows.

The tray's chart joins the dates with straight lines, so it doesn't show a season's rise.

**The tray keeps her shows in her order.**
- Proved: no show is there twice. Adding, removing or moving one keeps all the others in their order, and a moved show lands in front of the one that was named. The rows are those of her shows that the directory still has, in that order.
- Only tested: dragging by mouse, finger and keyboard, saving, and changes from two tabs at once.

**The plan never asks for more than her week has left, and leaves none of it unused while something is waiting.**
- Proved: each of the eight weeks asks for exactly what her ticks have left of its minutes, or for all that's waiting if that's less. What a show has waiting starts as its backlog, falls by what's planned, and rises by its forecast or its pace. No show in her tray is left out, nor one with ticks.
- Proved: given each show's new minutes, ticked minutes and waiting minutes, the time is shared as her approach says, to the minute.
- Proved: a show's new minutes are its pace, or with a forecast, that week's released and forecast episodes.
- Only tested: handing those figures to the sharing in a week that has ticks, listing each show once and in order, the two totals under a week, and finding the week's Monday.

**With no ticks this week and no forecast in her tray, the plan clears each show by the Sunday of its date's week.**
- Proved: that week leaves none of the show waiting, and nor does any later one, with either approach, at any speed, however far the plan is carried on.
- Only tested: with seasons, "A bit of each" lets no show fall further behind in a week that has time for all that's new. The plan can still be later than a date then, as Limits says.

**Each show's lines go on exactly from where she is.**
- Proved: the first starts at her place in the show, and each other where the one before it ends, also from one week to the next. Expected minutes come only after all that's out.
- Proved: each line that she's asked to play has the title and length of a release that's out and was read as a new episode.

**Ticking moves or changes no line, and can be taken back.**
- Proved: a tick adds just those lines to the show's ticked ones and moves her to their end. Unticking drops a line and the later ones, and moves her to its start. Neither touches another show's progress or this week's ticks for it, and one after the other leaves her place and her ticks as they were.
- Proved: when minutes of a show's share are counted as ticked, the sharing gives it that much less, and gives every other show the same as before.
- Only tested: that every line of every week therefore stays the same, which lines a box ticks, Mondays, saving and two tabs. A slow model, which hands out minutes one by one, is compared with the plan over random ticks, changes and days.

**Scrolling never changes anything that's saved.**
- Only tested, with Chromium's emulated touch and no real phone: swipes from along each slider, and from the controls of a show's page, this week's plan and the phone's sheet. A swipe from a tray row's handle drags the row, and doesn't scroll.

Dependability, listening order, searching by words and the order of a sorted list are only tested.

## How a show is judged

| | |
|-|-|
| Rhythm | The median of the last 12 waits inside seasons. It's irregular if fewer than three in five are close to that. |
| Break | A wait of 100 days, or one of three weeks that's three times as long as the steady waits around it. The usual break is their median. |
| Pace | Minutes a week, averaged from one premiere to the next if the runs on either side of its latest break look like seasons: neither is over a year, and the present one is at most four weeks more than twice the one before. Otherwise it's averaged over about half a year, but not back past a wait that was longer than any of its last 12, nor past five late waits in a row if its rhythm is steady. |
| Forecast | For a show that's paced by seasons, the episodes of its latest cycle, repeated. |
| Releasing | Silent for at most a week more than its longest recent wait. |
| On a break | Silent for at most a week more than its usual break. |
| Overdue | On Automatic, silent for at most one and a half times its longest silence or allowed break, or 120 days if that's more. After that, it's abandoned. |
| Abandoned | With a number of months, silent for longer than those, and than any silence that it has come back from. That also ends a break. |
| Finished | Its latest episode is titled as a series finale. |
| Dependable | Releasing or on a break, with five in six recent waits on time, at least eight waits to go by, and breaks of similar length. A show with no waits inside its seasons has to have come back from at least three breaks of similar length. |
| In order | Most titles are numbered parts or chapters. If the numbers start over, each story stands alone. |

## The code

In site/src/, rules/ infers and plans, catalog/ makes up the shows, and views/ draws. The longer lemmas are in rules/proofs/. directory.stet and mine.stet hold the state. Every slider is a `Slider`, from views/slider.stet, since a bare one jumps under a scrolling finger.

The page uses Stet's look, icons, data_table, sortable, dialog, toasts and tooltips. The plan is a checklist under headings, with nothing to sort or filter, so it isn't a data_table. The page leaves out tabs, since the filters are toggles on one list; combobox, since the search filters in place; menus, since a plain select holds the five choices of when to give up; range_slider, since each slider has one thumb; panes, since the side panel has one good width; and zoomable, since a year fits on a row.
