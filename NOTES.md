# Notes

## Rules that must always hold
"Known limits" in README.md has the inputs on which the program falls short of these.

1. Listings with different stated apartment numbers are never shown as one home, even through a third listing, wherever in the row each number is written.
2. Two listings that I separated stay apart, whatever arrives later, and after a restart.
3. A day on which several agents advertised a home counts once.
4. A home is announced as new only once.
5. A home that I dismissed stays away until its price drops, and then it comes back. A dismissed apartment never hides its neighbor. Both hold after a restart.
6. No listing goes missing: each is in exactly one home. Whatever a row says, it's either used or reported, and my other homes still show.
7. Adding a full postcode to an address never changes which apartment it names.
8. A price cut means that I can really have that home for less, so one home's price never shows as a cut in another.
9. Listings whose full British postcodes differ in their first half are never joined, even through a third.
10. An export that only repeats its source's last one changes no home's news, price or days.
11. The same files give the same homes and histories, whatever order they arrived in, and after a restart.
12. A figure for the days that an ad has run never lowers a home's days, and never changes its news, price or history, or which list it's in.
13. Merely dropping a listing from an export never relists it.
14. Rewording an ad never splits its home, unless the new words give an apartment number or resemble a neighbor's. Address and size rank before words, so the ad may then move to a neighbor that's surer by those, even if its words still match its own home better.

## Other rules
### Files
- Rows count in order of date. Within a day the exports come first, by name, and then the log, each in its own order. A row with a future date waits among the skipped rows until that day, by the local clock.
- A listing whose rows are deleted, even by deleting `log.csv`, is forgotten, and isn't taken to be withdrawn.
- A changed export, or a log's last line with no line ending, is believed once the file has been still for a second, or at the start. Until then the export counts as it was. A renamed export and a log's finished rows don't wait.
- If the listings or the choices can't be read at the start, the program exits with 1. If that happens later, it warns and keeps what it had. While `log.csv` can't be read, changes to the exports wait too. A damaged file of choices is never overwritten, and a choice that can't be saved isn't made.
- A name with no source, a date that doesn't exist or `.CSV` in capitals is reported as misnamed. A folder inside the folder is ignored, unless it's called `log.csv`, which then can't be read. Nor can a link that leads out of the folder.
- The log's reports come before the misnamed files'. Those, and the exports of one date, are in order of name.

### Cells
- Agents, references and column names ignore case. `ref`, `id`, `apt`, `unit`, `flat` and `beds` are accepted as column names, and unknown columns are ignored. Semicolons or tabs may separate the cells.
- A row is skipped if any cell can't be read, apart from its days and a withdrawal's price, which is ignored whatever it says.
- In the address, apartment, area, bedrooms and description, a whole cell of `-`, `N/A`, `None`, `TBC` or `TBA` is blank, in capitals or not.
- Prices are all in one currency, and may have $, £ or €, commas between thousands and two decimal places. `350.000` is refused as ambiguous. An area with no unit is in square meters, and `studio` is 0 bedrooms.
- A figure for days may have leading zeros, and its "day" or "days" may be in capitals, with no space before it. Of several columns of days, the first with a figure counts.
- A quoted cell may have several lines, but a line that looks like a row is always one, and the row whose quote it interrupts is skipped. In a log that takes a row's cells and date. In an export it takes just a row's cells, with a reference and either a price or a status, or with a reference that's one word with a digit.

### Addresses
- Addresses are compared without case, accents, punctuation outside a number, or the usual English abbreviations. But commas help to tell the street from the town.
- A floor, a block or a count of bedrooms (`Floor 2`, `Block 2`, `2 bed flat`) is left out in reading the street, the house and the town. An address with nothing else has no street.
- `Highway 12`, `County Road 12`, `Route 66` and `Avenue J` are whole names. But after a name of its own, as in `Maple Road 4B`, `North Avenue 4` or `Texas Highway 12`, the number is an apartment's or a house's.
- A part between commas is a town with its postal number, such as `Dublin 4` or `9000 St. Gallen`, if it has no word such as Street and either follows a street or ends the address. So is one such as `Sydney NSW 2000`, unless it comes first. Where the street still can't be told, it's the first part with a number, so `Flat 4, Dublin 4` is in house 4 of a street named Dublin.
- After a street with no house number before it, four digits that open a town's name are no apartment. A part such as `Plot 2` or `House 2` there is the house number.
- In an address with a full British postcode and no street, such as `Flat 4, N1 2AB`, the postcode stands for the house. So it can't be corrected, and the listing is compared only with others like it at that postcode.

### Apartment numbers
- A marked number settles the apartment. So does a lone `4` or `4B` before the house number and street, and a row that marks another beside that is skipped.
- With no marked number, an opening one (`4 Rose House`, `B4`) comes first, then a bare one after the street, then a description's. But a description's outranks an opening one, which may be the building's.
- The column settles whether a slash is inside a number. So `Flat 2/1 Rose Court, Flat 2/1` is accepted with `2/1` there, and gives two numbers without it.
- A point between digits is part of a number, so 2.01, 2.1, 2-01 and 201 are four apartments. Beside a letter, a point, hyphen, space or leading zero makes no difference: G.01 is G1. A word in a number isn't shortened, so 4 North isn't 4N.
- In a description, two letters or a side are part of a number only before is, has or offers. A measure such as `BR` or `FL` never is, and nor is as, at, in, is, it or on.

### Later rows
- A row with a blank status relists a withdrawn listing only if it gives a price.
- A row that leaves out the house number, the town or the postcode doesn't erase it.
- It's the same street if its tidied name only gains or loses words at the end. Lost words are remembered, so `Maple St` can't become `Maple Rd` by way of `Maple`.
- A row may add a marked number to an address that opens with another, or any number to one that keeps its bare `E14`, and may leave it out again. The column or the address may correct a described number. A description that gives another names another home, unless the listing has a marked number.
- A row names another home even if its status, price, area or bedrooms can't be read, or if it gives two apartment numbers to a listing that has one. It doesn't if its date, agent or reference can't be read, or it has the wrong number of cells.
- Once a row of the log or an export has named another home, the log's later rows for that reference with no address are skipped, and their reason gives the latest such line. That lasts until a row with an address is accepted, in either. A withdrawal with no address still counts, and doesn't end it. An export's unchanged row neither starts nor ends it.

### Exports
- If an export has a listing twice, the later row that can be used gives its price or withdraws it. A new listing that's priced and then withdrawn in one export came and went that day.
- A row is unchanged if its status, price and details all read the same as in one of that listing's rows in the source's last export, whatever its days. It doesn't restate its details, so it won't undo a correction, though it may give the first figure. If it was skipped, it's skipped and reported again, whatever has been learned since.
- A listing that's left as its source last had it keeps that price and that date of last appearing. Its next row is compared with the last that was used, unless one has named another home since.
- A withdrawing status counts even in an export that drops no listing for being missing, but a row that names another home drops nothing there. A withdrawing row changes no detail of a listing that no export has carried.
- A source drops a listing if it carried it at the end of the day before and doesn't at the end of this one, for whatever reason. It brings one back only if none carried it, so a source that joins at the same price or more changes nothing.
- The log's price or withdrawal stands until the sources' lowest price changes from one day's end to the next, the last of them drops the listing, or one brings it back. But on a day when any source drops it, a rise doesn't end a withdrawal. The next change is measured from the risen price, so any cut from that relists the home, as when the cheapest source carries it again at its old price.

### Repeats
- Different house numbers or towns keep listings apart, even through a third. A town is known by its first word, with any prefix such as San, New or North, so Palm Springs may be taken for Palm Beach, and York for New York.
- Only a full postcode in the address parts listings. A first half that stands alone, such as `NW1`, doesn't.
- Two listings are the same size if their areas are within 5% and their bedrooms don't differ. This much of their descriptions has to match:

  | They share | Same size | An area is missing | Another size |
  |-|-|-|-|
  | house and apartment number | nothing | nothing | 25% |
  | house number | 25%, or one has no description | 50% | joined only through a third |
  | only the street | 60% | joined only through a third | joined only through a third |

- Every description that either listing has had is compared, and the pair that matches best counts. One with only words such as "a", "flat" or "house" is no description.
- Two listings that were alike while one had no description stay so when it gains one, for as long as their addresses and sizes would do without one. That's judged just before the row that describes it. A log's rows count one at a time, and an export's all at once.
- A listing that resembles two homes that have to stay apart goes to the one that it resembles more, by the table's row, then its column, and then the descriptions. In a tie it goes to the listing that's nearer in area, where a missing area is the farthest, then to one of its own agent's, and then to the earlier.

### Histories and needs
- A listing's first row is its first that's used. The days that a figure adds before it count even if the home's other listings were withdrawn then, and reach no further back than 0000-01-01.
- Only the price at the end of a day matters. So a home that changes agents within a day is never withdrawn, and a drop that's taken back within its day ends no dismissal. When the cheapest agent withdraws and a dearer one goes on, that's a price rise.
- A home that comes and goes within a day is still shown to have done so, at the lowest of its agents' last prices that day. That price can end a dismissal.
- Needs are judged by the home's latest price and by its cheapest listing's size. A size that nobody states doesn't rule it out. Withdrawn homes stay in the lists, and sink as newer news arrives.
- A place's words have to be together in an address. A street and a town may be given as one place, such as `High Street, Ely`.

### Dismissals
- A drop is to below the price at which the home was dismissed, so a rise that's taken back isn't one. It's judged by the listings that the home has now, so one that proves to have been the neighbor's doesn't count.
- A dismissal of a home with no number, or one that was saved without its number, belongs to the listing whose price was turned down.
- If the home has an apartment number, the dismissal stays with each home that has that number and one of the dismissed listings. It never hides another house number, or a home that had already been separated from it. A home whose number is corrected comes back, even if that was only the `E14` of `12 Maple St, E14`.
- It follows a town or postcode that the apartment's own listings correct, unless some of them stay behind with its number. It doesn't follow a listing that goes over to another town's home.
- If none of the dismissed listings is in a home with the number any more, it hides the turned-down listing's home if that has no number, or else whatever has that number at that address.
- If I separate a dismissed home's listings, the dismissal stays with the one whose price I turned down.
