# Home Listing Watch
A shortlist of homes in your terminal that keeps itself up to date. It follows a CSV file of listings or a folder of dated exports, recognizes a home that's relisted or advertised by several agents, and shows its true days on the market and its real price changes.

    stet build
    tmp/main demo/listings.csv --max-price 400,000 --min-bedrooms 2 --choices tmp/demo.json

```
 News          When Address                             Price  Change Days Ads
 Arrived     2d ago 26 Willow Avenue, Riverton        335,000            2   1
 Back, cut   5d ago 12 Maple Street #4B, Riverton     319,000 -30,000   89   3
 Price cut  17d ago 3 Orchard Lane, Riverton          385,000 -30,000  140   1
 Withdrawn  24d ago 17 Saint John's Road, Eastport    274,000           21   1
```

The latest news comes first. *Price* is the lowest that any agent asks, *Change* is since the home first arrived, and *Ads* counts its listings. Every description that an ad has had is compared, so rewording it doesn't split its home, unless the new words give an apartment number or are like a neighbor's.

Say what your household needs with `--max-price`, `--min-area`, `--min-bedrooms` and `--place`, which may be repeated. Dismissals and separations are saved at once, in `~/.local/state/listing-watch/choices.json` (or under `$XDG_STATE_HOME`) unless `--choices` names another file.

| Key | What it does |
|-|-|
| Up, Down | Choose a home, or one of its listings |
| Tab, Left, Right | Go to the dismissed homes, those outside your needs, or the rows that were skipped |
| d | Dismiss the home until its price drops, or restore a dismissed one |
| Enter, Escape | Open or close the home's listings and whole history, which `[` and `]` scroll |
| s | In an open home, separate two listings. If it has more than two, press it on each of the pair |
| u | Undo the last dismissal, restoration or separation of this run |
| q | Quit |

A separation is between two listings, so **a relisting under a new reference may still need separating again.** If it's equally like both, it goes to the one that's nearer in area, then to its own agent's, and then to the earlier.

## The file
Add a row whenever an agent lists a home, changes its price or withdraws it, and keep the old rows. The screen follows within a second or two.

    date,agent,reference,status,price,address,apartment,area,bedrooms,description
    2026-08-03,Acme,A-101,listed,349000,"12 Maple Street, Riverton",4B,72 m2,2,Sunny corner flat
    2026-09-07,Acme,A-101,listed,339000,,,,,
    2026-10-05,Acme,A-101,withdrawn,,,,,,

The columns `date`, `agent`, `reference`, `price` and `address` are required, in any order. An agent and a reference name one listing. Its first row needs a price and an address, and after that a blank cell means no change. In the address, apartment, area, bedrooms and description, a whole cell of `-`, `N/A`, `None`, `TBC` or `TBA` is blank too, in capitals or not. An area is in `m2` or `sq ft`.

A later row may correct a listing's town or postcode, but one that names another street, house or apartment is skipped. So are that reference's later rows with no address, apart from withdrawals, until a row gives the listing's own address again. **To mend a misspelled street, edit its row.**

## Days before you first saw an ad
The file, or an export, may have a column named `days` or `days on market`: how many days the ad had run by that row's date. A figure is a whole number from 0 to 3650, in plain digits, which `day` or `days` may follow. **Anything else, such as `3 weeks`, `2.5` or `1,200`, counts as blank, and isn't reported.**

The first of a listing's rows that gives a figure settles when its ad went up. Later figures are ignored, since portals reset them, and so are those in skipped rows and withdrawals. If the ad went up before the listing's first row, the days in between count toward its home's *Days*, and an open home shows the earlier date under *From*. The home still arrives on the date of its first row, and its news, price, history and list don't change.

## A folder of exports
Give a folder in place of the file, and save each export in it under its own name. The screen follows within a few seconds when a file is added, changed, renamed or deleted. Your saved choices carry over.

| File | What it is |
|-|-|
| `SOURCE-YYYY-MM-DD.csv`, such as `home-finder-2026-12-10.csv` | An export: everything that source advertised that day. SOURCE counts as written, so `Portal` and `portal` are two |
| `log.csv` | An optional file of your own, as above |
| Any other `.csv` file | Reported among the skipped rows. Everything else is ignored |

An export has the file's columns, but `date` is ignored, and a missing or blank `agent` is the source. Each row needs a price and an address, unless it withdraws. A row that's unchanged since its source's last export doesn't restate its details, so it won't undo a correction. Nor does one that differs only in its days, though it may give the first figure.

An agent and a reference name one listing across all sources and the log. A source carries it until an export of that source lacks it or withdraws it. At each day's end it asks the lowest price among the sources that carry it, and is withdrawn if none does any more. An open home shows those sources for the chosen listing, and when it was last seen in each.

The log comes after its day's exports. Its price or withdrawal stands until the sources' lowest price changes, the last of them drops the listing, or one brings it back. But on a day when a source drops the listing, a rise in that price doesn't end a withdrawal. So a stale export doesn't relist a home that you noted as sold.

**An export that's cut off at the end of a row, or made by a narrower search, can't be told from withdrawals.** Delete or replace it, and they go away. Give each search its own SOURCE. Other faults are among the skipped rows:

- An export that can't be read, lacks a required column or has no rows counts as if it weren't there. So does one dated in the future, until its day.
- A skipped row leaves its listing as that source last had it, but counts as missing if it names another home.
- If a row's cells or reference can't be read, its export drops no listing for being missing.

## Streets
A floor, a block or a count of bedrooms (`Floor 2`, `Block 2`, `2 bed flat`) is never the street or the house number. **So the same apartment number in two blocks at one address may be joined.** `Highway 12`, `County Road 12`, `Route 66` and `Avenue J` are whole names. But after a name of its own, as in `Maple Road 4B`, `North Avenue 4` or `Texas Highway 12`, the number is an apartment's or a house's.

A part between commas is a town with its postal number, such as `Dublin 4` or `9000 St. Gallen`, if it has no word such as Street and either follows a street or ends the address. So is one such as `Sydney NSW 2000`, unless it comes first. **Where the street still can't be told, it's the first part with a number.** So `Riverside, Dublin 4, Ireland` and `Flat 4, Dublin 4` are taken for house 4 in a street named Dublin. The other way round, `Rose Court, Am Markt 12` ends with a town, until Berlin is added.

## Apartment numbers
A number counts whole, with its points, hyphens and letters: `4B`, `2.01`, `B 12`, `PH-1`, `4 NE`. These ways of writing one are recognized. **For any other, the `apartment` column is the sure way.**

| Where | Examples |
|-|-|
| In the address, after Flat, Apartment, Apt, Appt, Unit, Suite, Ste, Studio, Condo or # | `Flat 2.01, 12 Maple Street`, `12 Maple Street, Apt B 12`. In `Flat B 12 Maple Street` and `Unit 4/12 Maple Street`, 12 is the house. `Apt 4 - 1` and `Unit Loft 2` have to end at a comma, or end the address |
| In the address, after Penthouse | `Penthouse 1` is PH1, which isn't Flat 1. The column may then say `1` or `PH1` |
| Opening the address, alone or before a building's name, if a house number and street follow | `B4, 12 Maple Street`, `4 Rose House, 12 Maple Street`, `4/12 Maple Street`. A floor isn't one, and plain digits alone need their comma |
| Straight after the street | `12 Maple Street, 4B` |
| In a description, after Flat, Apartment, Apt, Unit, Suite or Ste | `Flat 2.01 is sunny`, `Welcome to Apt 4B!`. The number has to end its clause, or come before is, has, offers, at, in, on or with. One with no digits needs such a word |

Two letters, or Front, Rear, North, South, East or West, are part of a marked number if a comma or the address's end follows: `Apt 4 NE, 12 Maple Street` is 4NE, and so is the column's `4 NE`. **So a state's letters need a comma before them,** or `12 Maple Street Apt 4 NY` is 4NY, and is skipped if the column says `4`. In a description, is, has or offers must follow, and a unit such as `BR` or `FL`, or as, at, in, is, it or on, doesn't count.

The column may have the same words as an address, or just the number. A full British postcode, such as `N1 2AB`, is never an apartment number or part of one. But a bare `E14` straight after the street is taken for one, unless the column or the address gives another.

These are known to be missed, so neighbors that use them may be joined: `Room 4`, `Maisonette 4`, `Block A`, the `NE` of `Apt 4 NE 12 Maple Street` or of a bare `4 NE`, a bare `PH1` or `E` after the street, a bare number after a building's name, a floor or the town, and `Flat 4 - sunny` or `Unit 4 features…` in a description.

## What's proved
These rules are proved for all rows, dates and choices, once they've been read. **Reading is only tested:** following the files, making out their cells, finding the street, apartment number, postcode or town in what an agent wrote, and deciding which spellings mean the same. So are the command line, the keys and the screen. The proofs don't rule out a crash: that no row causes one is only tested. REVIEWS.md has the known faults.

**Apartment numbers.** A number is *marked* if it's in the column, or after a word such as Flat in the address. Two listings are never in one home, even through a third, if:
- their marked numbers differ,
- both give numbers, and they have none in common, or
- neither has a marked number, and they give different numbers in the same place: opening the address, after the street, or in the description.

A later row never changes or erases a marked number. Until there is one, that also goes for a number that opens the address or is in the description. Which unmarked number is taken for the apartment's is only tested.

**Postcodes.** Two listings are never in one home, even through a third, if their full British postcodes differ in the first half. That the latest postcode counts, and that the second half parts nothing, are only tested.

**Nothing goes missing.**
- Each listing is in exactly one home, and each home is in exactly one of the three lists, once.
- Each row of a single file or `log.csv` counts for its own listing, or else is reported and changes no listing. That's only tested for an export's rows, and for the log's rows about a listing that an export has advertised, such as your note that it's sold.
- Only tested: which rows are skipped (so that one home's price never shows in another), which listings are joined, that rewording keeps them so, which home wins a tie, and whether a home meets your needs.

**Prices.**
- A listing that no export has advertised asks what its latest row with a status or a price says, from that row's date.
- A log's row with neither never relists a listing, withdraws it or changes its price.
- A listing that the log doesn't mention asks the lowest price among the sources that carry it, and is withdrawn if none does.
- Exports change what a listing asks only on a day when that lowest price changes, appears or goes away. The listing then follows it, with one exception: a withdrawn listing stays withdrawn if the price rose on a day when a source dropped it.
- A day's exports never relist a listing unless they bring it a new source or a new price.
- Only tested: which sources carry a listing and at what price, which earlier price a blank cell stands for, that a repeated export changes nothing, and that the files' order makes no difference.

**Days.**
- A home's days are exactly the days before today that ended with at least one of its ads up. That includes those that a figure adds before a listing's first row, so a figure never lowers them.
- Once a figure has settled when an ad went up, no later row changes that. Until then, a log's row that counts and has a figure settles it, unless it withdraws.
- Only tested: which of an export's rows gives the figure, and that figures change nothing but Days and From.

**Histories.**
- For the end of every day, a home's history gives the lowest price that any of its agents asks, or shows it off the market if none does.
- A home arrives once, at the start of its history.
- Each cut is to less than the price before, and to a price that an agent asks.
- A home that comes and goes within a day is shown at a price that an agent withdrew it at. That this is the lowest of several is only tested.

**Separations.** Two listings that you separated are never in one home. A separation names the two that you chose.

**Dismissals.**
- Dismissing a home hides it. If it has an apartment number, the dismissal never hides a home with another number. If it has none, the dismissal hides just the home that has one of its listings, picked when you dismissed it.
- A dismissal ends for good once one of the home's agents asks less at the end of a day, on or after the day that you dismissed it.
- It also ends if the home is off the market at a lower last price on such a day. A withdrawal on or before the day that you dismissed it counts only while the picked listing is still in the home. No other change of price ends it.
- Only tested: that the picked listing is the one whose price you turned down, and which home an apartment's dismissal stays with once rows or separations regroup its listings.

**Saving.**
- A separation or a dismissal is saved and in force, or else you get a notice that saving failed. It's never confirmed before it's saved.
- A save loses no choice but one that you undo or restore, and what it writes reads back the same.
- The program starts with the choices that it read, and new rows and days leave them alone.
- Only tested: which choice `u` undoes, and that the disk keeps the file, with two copies at once, failing disks and power cuts.

## Speed
A file of 100,000 rows takes about half a second to read, at the start and at each change, and the keys wait meanwhile. A year of daily exports of 1,000 rows opens in about a second and takes 250 MB, or 4 seconds and 1 GB if every row is a new home. Rewording every ad weekly adds little, unless all 1,000 are alike at one address, which takes 6 seconds. After that only changed files are read, but the keys wait while the histories are worked out again. A file of a million rows with long descriptions take 7 seconds and 1 GB. Listings at one house number are all compared, as is one with no house number with its whole street, so 5,000 alike at one address take about 2 seconds and 600 MB.
