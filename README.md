# Home Listing Watch
A shortlist of homes in your terminal that keeps itself up to date. It follows a CSV file of listings, recognizes a home that's relisted or advertised by several agents, and shows its true days on the market and its real price changes.

    stet build
    tmp/main demo/listings.csv --max-price 400,000 --min-bedrooms 2 --choices tmp/demo.json

```
 News          When Address                             Price  Change Days Ads
 Arrived     2d ago 26 Willow Avenue, Riverton        335,000            2   1
 Back, cut   5d ago 12 Maple Street #4B, Riverton     319,000 -30,000   89   3
 Price cut  17d ago 3 Orchard Lane, Riverton          385,000 -30,000  140   1
 Withdrawn  24d ago 17 Saint John's Road, Eastport    274,000           21   1
```

The latest news comes first. *Price* is the lowest that any agent asks, *Change* is since the home first arrived, and *Ads* counts its listings.

Say what your household needs with `--max-price`, `--min-area`, `--min-bedrooms` and `--place`, which may be repeated. Dismissals and separations are saved at once, in `~/.local/state/listing-watch/choices.json` (or under `$XDG_STATE_HOME`) unless `--choices` names another file.

| Key | What it does |
|-|-|
| Up, Down | Choose a home, or one of its listings |
| Tab, Left, Right | Go to the dismissed homes, those outside your needs, or the rows that were skipped |
| d | Dismiss the home until its price drops, or restore a dismissed one |
| Enter, Escape | Open or close the home's listings and whole history, which `[` and `]` scroll |
| s | In an open home, separate two listings. If it has more than two, press it on each of the pair |
| u | Undo the last dismissal, restoration or separation of this run |
| q | Quit |

## The file
Add a row whenever an agent lists a home, changes its price or withdraws it, and keep the old rows. The screen follows within a second or two.

    date,agent,reference,status,price,address,apartment,area,bedrooms,description
    2026-08-03,Acme,A-101,listed,349000,"12 Maple Street, Riverton",4B,72 m2,2,Sunny corner flat
    2026-09-07,Acme,A-101,listed,339000,,,,,
    2026-10-05,Acme,A-101,withdrawn,,,,,,

The columns `date`, `agent`, `reference`, `price` and `address` are required, in any order. An agent and a reference name one listing. Its first row needs a price and an address, and after that a blank cell means no change. An area is in `m2` or `sq ft`.

## Apartment numbers
A number counts whole, with its points, hyphens and letters: `4B`, `2.01`, `B 12`, `PH-1`. These ways of writing one are recognized. **For any other, the `apartment` column is the sure way.**

| Where | Examples |
|-|-|
| In the address, after Flat, Apartment, Apt, Appt, Unit, Suite, Ste, Studio, Condo or # | `Flat 2.01, 12 Maple Street`, `12 Maple Street, Apt B 12`. In `Flat B 12 Maple Street`, 12 is the house |
| In the address, after Penthouse | `Penthouse 1` is PH1, which isn't Flat 1 |
| Opening the address, alone or before a building's name, if a house number and street follow | `B4, 12 Maple Street`, `4 Rose House, 12 Maple Street`, `4/12 Maple Street`. A floor isn't one, and plain digits alone need their comma |
| Straight after the street | `12 Maple Street, 4B` |
| In a description, after Flat, Apartment, Apt, Unit, Suite or Ste | `Flat 2.01 is sunny`, `Welcome to Apt 4B!`. The number has to end its clause, or come before is, has, offers, at, in, on or with. One with no digits needs such a word |

The column may have the same words as an address, or just the number. A full British postcode, such as `N1 2AB`, is never an apartment number or part of one. But a bare `E14` straight after the street is taken for one, unless the column or the address gives another.

## What's proved
- Two listings with different apartment numbers are never in one home, even through a third. If neither has a marked number, such as one in the column or after Flat in the address, that goes for each place where both give one: the address's opening, after the street, and the description. Finding the numbers in what an agent wrote, choosing among them and leaving out postcodes are only tested.
- Two listings that you separated are never in one home, and no choice removes a separation but undoing that one. The keys that make it, saving it and regrouping afterward are only tested.
- The grouping puts each listing in exactly one home. Which listings it joins is a guess, and only tested.
- The count of days is exactly the number on which at least one advert ran. Working out from the rows when each ran is only tested.
- A home's history has one arrival, at its start, and each price cut in it is to less than the price before. That the prices are the lowest asked, and that no change is left out, is only tested.
- A dismissal no longer holds if the home now costs less, and does hold if it hasn't cost less since. Matching dismissals to homes is only tested.

Reading and following the file, the household's needs and the screen are only tested. Saving is tested with two copies at once, failing disks and power cuts.

A file of 100,000 rows takes about half a second to read, at the start and at each change, and the keys wait meanwhile. A million rows with long descriptions take 7 seconds and 1 GB.
