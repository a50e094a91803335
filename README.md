# Home Listing Watch
House hunters keep seeing the same home announced as new by different agents. This program keeps a shortlist in your terminal that sees through that. It follows a CSV file of listings, or a folder of dated exports, and gathers likely repeats into one home by their addresses, sizes and descriptions. It then shows each home's true days on the market and its real price changes.

## Try it
Run these two commands in this folder, and press `q` to quit.

    stet build
    tmp/main demo/listings.csv --max-price 400,000 --min-bedrooms 2 --choices tmp/demo.json

On 2027-01-08 the shortlist looked like this:

```
 News          When Address                             Price  Change Days Ads
 Arrived     3d ago 26 Willow Avenue, Riverton        335,000            3   1
 Back, cut   6d ago 12 Maple Street #4B, Riverton     319,000 -30,000   90   3
 Price cut  18d ago 3 Orchard Lane, Riverton          385,000 -30,000  141   1
 Withdrawn  25d ago 17 Saint John's Road, Eastport    274,000           21   1
 Arrived    60d ago 12 Maple St #3B, Riverton         329,000           60   1
 Arrived    88d ago 40 Station Square, Riverton       299,000           88   2
 Arrived   102d ago 88 Harbor Road #2, Eastport       289,000          102   2
```

Two columns depend on the date. *When* is the age of the home's latest news, and goes up every day. So does *Days*, its time on the market, unless the home is withdrawn. The rest stays as shown. *Price* is the lowest that any agent asks, *Change* is measured from when the home first arrived, and *Ads* counts its listings. The latest news comes first.

## Everyday use
Say what your household needs with `--max-price`, `--min-area`, `--min-bedrooms` and `--place`. A place is a street, a town or a postcode, and you may give several.

| Key | What it does |
|-|-|
| Up, Down | Choose a home, or one of its listings. |
| Tab, Left, Right | Go to the dismissed homes, those outside your needs, or the rows that were skipped. |
| d | Dismiss the home until its price drops, or restore a dismissed one. |
| Enter, Escape | Open or close the home's listings and whole history, which `[` and `]` scroll. |
| s | In an open home, separate two listings that were joined by mistake. If it has more than two, press `s` on each of the pair. |
| u | Undo the last dismissal, restoration or separation of this run. |
| q | Quit. |

Dismissals and separations are saved at once, in `~/.local/state/listing-watch/choices.json` (or under `$XDG_STATE_HOME`), unless `--choices` names another file. To take back a separation from an earlier run, delete it from that file.

### Keeping a file of listings
Your file is a *log*. Add a row whenever an agent lists a home, changes its price or withdraws it, and keep the old rows. The screen follows within a second or two.

    date,agent,reference,status,price,address,apartment,area,bedrooms,description
    2026-08-03,Acme,A-101,listed,349000,"12 Maple Street, Riverton",4B,72 m2,2,Sunny corner flat
    2026-09-07,Acme,A-101,listed,339000,,,,,
    2026-10-05,Acme,A-101,withdrawn,,,,,,

The columns `date`, `agent`, `reference`, `price` and `address` are required, in any order. An agent and a reference name one listing. Its first row needs a price and an address, and after that a blank cell means no change. An area is in `m2` or `sq ft`. A status is `listed` or `active`, or else `withdrawn`, `sold`, `let` or `rented`, which all withdraw just that listing.

A later row may correct a listing's town or postcode. One that gives another street, house number or apartment is skipped, since another home needs another reference. So to mend a misspelled street, edit its row.

### Following a folder of exports
Give a folder in place of the file, and save each export in it under its own name. The screen follows within a few seconds when a file is added, changed, renamed or deleted. Your saved choices carry over.

An export is everything that one source advertised on one day. Name it `SOURCE-YYYY-MM-DD.csv`, as in `home-finder-2026-12-10.csv`, and give each search its own SOURCE. It has a log's columns, but `date` is ignored, and a missing or blank `agent` is the source. Each row needs a price and an address, unless it withdraws. The folder may also hold a log of your own, named `log.csv`. Any other `.csv` file is reported among the skipped rows, and everything else is ignored.

An agent and a reference name one listing across all the files. A source carries it until an export of that source lacks it or withdraws it. At each day's end the listing asks the lowest price among the sources that carry it, and is withdrawn if none does any more. An open home shows those sources for the chosen listing, and when it was last seen in each. If you note in the log that a listing is sold, a stale export doesn't relist it.

## What's proved and what's only tested
The compiler proves the rules below for all rows, dates and choices, once those have been read. **Reading is only tested.** That means following the files, making out their cells, finding the street, apartment number, postcode or town in what an agent wrote, and deciding which spellings mean the same. The command line, the keys and the screen are only tested too, and so is the rule that no row causes a crash. [Known limits](#known-limits) says where the program goes wrong.

**Apartment numbers.** A number is *marked* if it's in the column, or after a word such as Flat in the address. Two listings are never in one home, even through a third, if:
- their marked numbers differ,
- both give numbers, and they have none in common, or
- neither has a marked number, and they give different numbers in the same place: opening the address, after the street, or in the description.

A later row never changes or erases a marked number. Until there is one, that also goes for a number that opens the address or is in the description. Which unmarked number is taken for the apartment's is only tested.

**Postcodes.** Two listings are never in one home, even through a third, if their full British postcodes differ in the first half. It's only tested that the latest postcode counts, and that the second half parts nothing.

**Separations.** Two listings that you separated are never in one home. A separation names the two that you chose.

**Nothing goes missing.**
- Each listing is in exactly one home, and each home is in exactly one of the three lists, once.
- Each row of a log counts for its own listing, or else is reported and changes no listing. That's only tested for an export's rows, and for the log's rows about a listing that an export has advertised, such as your note that it's sold.
- Only tests check which rows are skipped, which listings are joined, what rewording does to them, which home wins a tie, and whether a home meets your needs.

**Prices.**
- A listing that no export has advertised asks what its latest row with a status or a price says, from that row's date.
- A log's row with neither never relists a listing, withdraws it or changes its price.
- A listing that the log doesn't mention asks the lowest price among the sources that carry it, and is withdrawn if none does.
- Exports change what a listing asks only on a day when that lowest price changes, appears or goes away. The listing then follows it, with one exception: a withdrawn listing stays withdrawn if the price rose on a day when a source dropped it.
- A day's exports never relist a listing unless they bring it a new source or a new price.
- Only tests check which sources carry a listing and at what price, which earlier price a blank cell stands for, that a repeated export changes nothing, and that the files' order makes no difference.

**Days.**
- A home's days are exactly the days before today that ended with at least one of its ads up, so a day that several agents share counts once. That includes the days that a figure in the `days` column adds before a listing's first row, so a figure never lowers them.
- Once a figure has settled when an ad went up, no later row changes that. Until then, a log's row that counts and has a figure settles it, unless it withdraws.
- Only tests check which of an export's rows gives the figure, and that figures change nothing but *Days* and *From*.

**Histories.**
- For the end of every day, a home's history gives the lowest price that any of its agents asks, or shows it off the market if none does.
- A home arrives once, at the start of its history.
- Each cut is to less than the price before, and to a price that an agent asks.
- A home that comes and goes within a day is shown at a price that an agent withdrew it at. It's only tested that this is the lowest of several.

**Dismissals.**
- Dismissing a home hides it. If it has an apartment number, the dismissal never hides a home with another number. If it has none, the dismissal hides just the home that has one of its listings, picked when you dismissed it.
- A dismissal ends for good once one of the home's agents asks less at the end of a day, on or after the day that you dismissed it.
- It also ends if the home is off the market at a lower last price on such a day. A withdrawal on or before the day that you dismissed it counts only while the picked listing is still in the home. No other change of price ends it.
- Only tests check that the picked listing is the one whose price you turned down, and which home an apartment's dismissal stays with once rows or separations regroup its listings.

**Saving.**
- A separation or a dismissal is saved and in force, or else you get a notice that saving failed. It's never confirmed before it's saved.
- A save loses no choice but one that you undo or restore, and what it writes reads back the same.
- The program starts with the choices that it read, and new rows and days leave them alone.
- Only tests check which choice `u` undoes, and that the disk keeps the file through two copies at once, failing disks and power cuts.

## Known limits
**Two homes are shown as one, often with a false price cut.** Press `s` to separate them. A relisting under a new reference may need separating again.
- The house number is missed in `12 Bd Voltaire, Paris` and `Oak Terrace, 1200 Pine Trail, Austin, TX`, so they may be joined with numbers 14 and 1300. Write `Boulevard`, and leave out `Oak Terrace`. The street is misread in `Riverside, Dublin 4, Ireland`, and in `Rose Court, Am Markt 12` until you add its town.
- The apartment is missed in `Room 4`, `Maisonette 4` and `Flat One Rose House`. So are a bare `PH1` or `E` after the street, a bare number after a building, a floor or the town, and the `NE` of a bare `4 NE`. Descriptions miss `Flat 4 - sunny`, `Unit 4 features…`, `Apt 4M!`, and `Flat 4.Sunny` with no plain space after the point. Put the number in the `apartment` column.
- Floors, blocks, houses' names and postal numbers tell no homes apart, so Flat 1 in Block A may join Flat 1 in Block B. Nor does the minus of apartment `-1`, or the End of `Church Lane End`.
- Two towns are taken for one if they start alike, as `Springfield, IL` and `Springfield, MA` do, or follow the same words, such as `City Centre`, `Ground Floor` or a second street.
- A listing with no size can join two of different sizes, and a reworded ad can move to a neighbor that its new words resemble.

**One listing shows another home's price.** This happens when an agent reuses a reference and the change is taken for a correction. A listing with 2.01 in the column accepts a later `2.02, 12 Maple St, Ely`. Any listing accepts another town, or another name, as when `Rose Cottage` becomes `The Old Barn`. Give the later rows a new reference.

**One home arrives twice.** No key joins two listings, so edit their rows to agree.
- A misspelled street is another street, and `12 A` isn't `12A`. `Cl`, `Cir` and `N°` aren't understood. Some towns need a comma before them, as in `12 Maple Grove Ely` and `12 Maple Street St Albans`.
- A house with neither an area nor a description is never recognized.
- Prose such as `New A/C unit 2021, roof 2019` or `En-suite 1: shower` is taken for an apartment number. If that number changes, the row is skipped, and an export's listing shows as withdrawn.

**A sound row is skipped.**
- The statuses "For sale", "Available", "Under offer" and "Sold STC" aren't known. Change them to `listed` or `sold`.
- The column can't overrule a marked number that's misread in the address. `Flat Rock, MI`, `Sault Ste. Marie` and `Rue Ste-Catherine` are taken for apartments, so a row that marks the real one is skipped, and neighbors that don't may be joined. Write `Flat Rock MI` or `Sainte`. Likewise, `Apt 4 NE 12 Maple Street` is apartment 4 until you put a comma after `NE`.

**A home's price, news or days are wrong.**
- An export that's cut short, or made by a narrower search, looks like withdrawals. If it's cut inside its last price, that looks like a price cut, and can bring back a dismissed home. Replace or delete the file.
- A source that you stop exporting carries its homes for good, and `Portal` and `portal` are two sources. Rename or delete its files, or note the sales in the log.
- A sale counts for one listing, so another agent's stale ad keeps the home for sale, perhaps as "Price up". An export's `sold` is ignored, with no report, for a listing that only the log has had. Note each listing's sale in the log.
- A home that you noted as sold comes back if its cheapest source drops it and carries it again, or if its sources' lowest price changes, even to more than it sold for. Note the sale again.
- A rewrite that keeps both a file's size and its modification time isn't noticed until you restart.
- A first figure of 0 under `days` can't be bettered by a later row. Edit that first row.

**A home is in the wrong list, or has an odd number.**
- `--place` matches whole words anywhere in the address. So `SW1` misses `SW1A 1AA`, `02134` misses `02134-1234`, and `York` takes in `York Road, London`. Give each full form as a place of its own.
- Deleting old exports can end the dismissal of a house that has since been relisted, so keep them. A dismissal can also hide an unrelated home with the same agent and reference in another file, so give each file its own `--choices`.
- A column named `unit` is always the apartment, even if it holds `sq ft`. Rename it.

**It's slow to open** if references change with every export. A year of daily exports of 1,000 such rows took 53 seconds and 3 GB. Keep fewer, such as one a week.

## Fine points
NOTES.md has the exact rules that this page leaves out, such as how alike two listings have to be.

### Days before you first saw an ad
A log or an export may have a column named `days` or `days on market`, which says how many days the ad had run by that row's date. A figure is a whole number from 0 to 3650, in plain digits, which `day` or `days` may follow. Anything else, such as `3 weeks`, `2.5` or `1,200`, counts as blank, and isn't reported.

The first of a listing's rows that gives a figure settles when its ad went up, however small that figure is. Later figures are ignored, since portals reset them, and so are those in skipped rows and withdrawals. If the ad went up before the listing's first row, the days in between count toward its home's *Days*, and an open home shows the earlier date under *From*. The home still arrives on the date of its first row.

### Faults in an export
These faults are reported among the skipped rows:
- An export that can't be read, lacks a required column or has no rows counts as if it weren't there. So does one dated in the future, until its day.
- A skipped row leaves its listing as that source last had it, but counts as missing if it names another home.
- If a row's cells or reference can't be read, its export drops no listing for being missing.

### Writing an apartment number
A number counts whole, with its points, hyphens and letters, as in `4B`, `2.01`, `B 12`, `PH-1` and `4 NE`. The `apartment` column is the best place for it, with or without a word such as Flat, but the row is skipped if its address seems to mark another. These other ways are recognized too, apart from the known limits above.

| Where | Examples |
|-|-|
| In the address, after Flat, Apartment, Apt, Appt, Unit, Suite, Ste, Studio, Condo or # | `Flat 2.01, 12 Maple Street`, `12 Maple Street, Apt B 12`. In `Flat B 12 Maple Street` and `Unit 4/12 Maple Street`, 12 is the house. `Apt 4 - 1` and `Unit Loft 2` have to end at a comma, or end the address. |
| In the address, after Penthouse | `Penthouse 1` is PH1, which isn't Flat 1. The column may then say `1` or `PH1`. |
| Opening the address, alone or before a building's name, if a house number and street follow | `B4, 12 Maple Street`, `4 Rose House, 12 Maple Street`, `4/12 Maple Street`. A floor isn't one, and plain digits alone need their comma. |
| Straight after the street | `12 Maple Street, 4B`. A bare `E14` there is taken for one too, unless the column or the address gives another. A full British postcode, such as `N1 2AB`, never is. |
| In a description, after Flat, Apartment, Apt, Unit, Suite or Ste | `Flat 2.01 is sunny`, `Welcome to Apt 4B!`. The number has to end its clause, or come before is, has, offers, at, in, on or with. One with no digits needs such a word. |

Two letters, or Front, Rear, North, South, East or West, are part of a marked number if a comma or the address's end follows. So `Apt 4 NE, 12 Maple Street` is 4NE, as is the column's `4 NE`. A state's letters therefore need a comma before them, or `12 Maple Street Apt 4 NY` is 4NY, and is skipped if the column says `4`.

### Speed
A file of 100,000 rows takes about half a second to read, at the start and at each change, and the keys wait meanwhile. A million rows with long descriptions take 7 seconds and 1 GB.

A year of daily exports of 1,000 rows opens in about a second and takes 250 MB, or 4 seconds and 1 GB if every row is a new home. After that only changed files are read, but the keys wait while the histories are worked out again.

Listings at one house number are all compared, and one with no house number is compared with its whole street. So 5,000 alike at one address take about 2 seconds and 600 MB. Rewording every ad weekly adds little to a year of exports, unless all 1,000 are alike at one address, which takes 6 seconds.
