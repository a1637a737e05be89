# Podcasts by Their Habits

A directory of 26 made-up podcasts that goes by what each has released, and not by how it's listed. From dates, lengths and titles alone, it infers a show's rhythm, seasons, reruns and listening order, and whether a silence is a break or the end. The shows run on the real calendar, so the live ones gain episodes as days pass.

- Set your weekly listening time and playback speed. Each card says when you'd catch up with that show on its own.
- Filter for active, dependable or finished shows, or those that have gone quiet.
- Add shows to your tray to see whether they fit together and when you'd catch up with each, one at a time or all at once.
- Open a show to see the evidence, rewind its history, or mark what you've heard.

Your week, tray and progress are kept in your browser. There's no server.

The page is written in Stet, whose pages are experimental and have been tried mostly in Chromium.

    stet run --watch    # serves it at http://127.0.0.1:8080
    stet test           # runs the tests
    stet prove          # proves the claims
    stet release        # writes the site to site/dist

## Questions that the brief leaves open

- **What if the tray as a whole doesn't fit?** None of its shows gets a date there, even one that would fit alone. Nor is there a date when episodes arrive exactly as fast as she listens.
- **How fast does a seasonal show arrive?** At its average from one premiere to the next, breaks included. So it may outrun her mid-season, and its date is an estimate. An overdue show is assumed to come back at its old pace.
- **What about a show that has no usual break yet?** It gets a year if its latest title says "season finale". Otherwise it's overdue, and is called abandoned after 120 days at the soonest.

## The rules, and what's proved

The proofs are about the functions in site/src/rules/, for every input on which they return.

**Trailers and reruns never count as new episodes or as signs of life.**
- Proved: nothing that's read as a trailer or a rerun is among a show's episodes, and nor is a second release with the same title and length, to within a minute. Two feeds with the same episodes get the same status, rhythm and pace, whatever else is in them. An unlabeled release of over ten minutes with a new title always counts.
- Only tested: recognizing labels such as "Encore:", comparing two releases' titles and lengths, and spotting an unlabeled notice by its length. A rerun under a new title would be missed.

**A silence no longer than a show's usual break is never called abandonment.**
- Proved: such a silence isn't called abandoned, or even overdue. In case the breaks were misjudged, an abandoned show has also been silent for over 120 days, and for longer than any silence that it has come back from. The Active, Dependable and Finished filters never accept an overdue or abandoned show.
- Only tested: putting releases in order of date, finding the breaks, and which of them is the usual one.

**No catch-up date is given when new episodes would arrive faster than she listens.**
- Proved: a show on its own, or a tray, gets a number of days if and only if she hears more in a week than is expected to arrive. That number is the first day by which her time covers the backlog that her approach puts first, and the new episodes that come with it. No show is in the tray twice.
- Only tested: the expected pace, adding up each show's backlog and matching it to its row, and turning days into a date. The days are also compared with an hour-by-hour simulation of her listening.

Dependability, listening order, searching, sorting, saving, and all that's drawn or put into words are only tested.

## How a show is judged

| | |
|-|-|
| Rhythm | The median of the last 12 waits inside seasons. It's irregular if fewer than three in five are close to that. |
| Break | A wait of 100 days, or one of three weeks that's three times as long as the steady waits around it. The usual break is their median. |
| Releasing | Silent for at most a week more than its longest recent wait. |
| On a break | Silent for at most a week more than its usual break. |
| Overdue | Silent for at most one and a half times its longest silence or allowed break, or 120 days if that's more. After that, it's abandoned. |
| Finished | Its latest episode is titled as a series finale. |
| Dependable | Releasing or on a break, with five in six recent waits on time, at least eight waits to go by, and breaks of similar length. |
| In order | Most titles are numbered parts or chapters. If the numbers start over, each story stands alone. |

## The code

In site/src/, rules/ infers and plans, catalog/ makes up the shows, and views/ draws. directory.stet and mine.stet hold the state.

The page uses Stet's look, icons, data_table, sortable, dialog, toasts and tooltips. It leaves out tabs, since the filters are toggles on one list; combobox, since the search filters in place; range_slider, since each slider has one thumb; panes, since the side panel has one good width; and zoomable, since a year fits on a row.
