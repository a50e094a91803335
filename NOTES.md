# Notes

## Rules that must always hold
1. Listings with different stated apartment numbers are never shown as one home, even through a third listing, wherever in the row each number is written.
2. Two listings that I separated stay apart, whatever arrives later, and after a restart.
3. A day on which several agents advertised a home counts once.
4. A home is announced as new only once, and a price cut means that I can really have it for less.
5. A home that I dismissed stays away until its price drops, and then it comes back. A dismissed apartment never hides its neighbor. Both hold after a restart.
6. No listing goes missing: each is in exactly one home. Whatever a row says, it's either used or reported, and my other homes still show.
7. Adding a full postcode to an address never changes which apartment it names.
8. A price given for one home never shows as a cut in another.
9. Listings whose full British postcodes differ in their first half are never joined, even through a third.
10. An export that only repeats its source's last one changes no home's news, price or days.
11. The same files give the same homes and histories, whatever order they arrived in, and after a restart.
12. A figure for the days that an ad has run never lowers a home's days, and never changes its news, price or history, or which list it's in.
13. Merely dropping a listing from an export never relists it.
14. Rewording an ad never splits its home, unless the new words give an apartment number or resemble a neighbor's. Address and size rank before words, so the ad may then move to a neighbor that's surer by those, even if its words still match its own home better.

## Other rules
### Rows
- A log only grows. A listing whose rows are deleted is forgotten, and isn't taken to be withdrawn.
- Rows count in order of date, and in the file's order within a day. A row with a future date waits among the skipped rows until that day, by the local clock.
- A status is `listed` or `active`, or else `withdrawn`, `sold`, `let` or `rented`, which all withdraw just that agent's listing. The price in a withdrawal is ignored, whatever it says. A row with a blank status relists a withdrawn listing only if it gives a price.
- Agents, references and column names ignore case. `ref`, `id`, `apt`, `unit`, `flat` and `beds` are accepted as column names, and unknown columns are ignored. Semicolons or tabs may separate the cells.
- A row is skipped if any cell but its days or a withdrawal's price can't be read, or if it gives a listing another street, house number or apartment than it had. Another home needs another reference. A row may add a marked number to an address that opens with another, or any number to one that keeps its bare `E14`, and may leave it out again.
- Once a skipped row has named another street, house or apartment, that reference's later rows with no address are skipped, and their reason gives the latest such line. That lasts until one of its rows with an address is accepted. A withdrawal with no address still counts, and doesn't end it.
- A row names another home even if its status, price, area or bedrooms can't be read, or if it gives two apartment numbers to a listing that has one. It doesn't if its date, agent or reference can't be read, or it has the wrong number of cells.
- It's the same street if its tidied name only gains or loses words at the end. Lost words are remembered, so `Maple St` can't become `Maple Rd` by way of `Maple`.
- A row that changes only the town or the postcode is a correction. But in `Flat 4, N1 2AB` the postcode stands for the house, so it can't change.
- A later row that leaves out the house number, the town or the postcode doesn't erase it.
- Prices are all in one currency, and may have $, £ or €, commas between thousands and two decimal places. `350.000` is refused as ambiguous. An area with no unit is in square meters, and `studio` is 0 bedrooms.
- A quoted cell may have several lines, but a line with a row's cells and date is always a row. The row whose quote it interrupts is skipped.
- A last line with no line ending is believed once the file has been still for a second, or at the start. New rows before it don't wait for that.
- If the listings or the choices can't be read at the start, the program exits with 1. If that happens later, it warns and keeps what it had.

### Exports
- A name with no source, a date that doesn't exist or `.CSV` in capitals is reported as misnamed. A folder inside the folder is ignored, unless it's called `log.csv`, which then can't be read. Nor can a link that leads out of the folder.
- If an export has a listing twice, the later row that can be used gives its price or withdraws it. A new listing that's priced and then withdrawn in one export came and went that day.
- A row is unchanged if its status, price and details all read the same as in one of that listing's rows in the source's last export. So a new price restates the details beside it, and a new figure for its days doesn't.
- An unchanged row that was skipped is skipped and reported again, whatever has been learned of the listing since, and whatever figure it now gives.
- A listing that's left as its source last had it keeps that price and that date of last appearing, and its next row is compared with the last that was used, unless one has named another home since.
- A withdrawing status counts even in an export whose withdrawals are held back. A row that names another home drops nothing there.
- A withdrawing row is still skipped and reported if a detail can't be read, or if it names another home. It changes no detail of a listing that no export has carried.
- An export's row that names another home also starts the skipping of the log's rows with no address, and one whose address is accepted ends it. An unchanged row does neither.
- The sources' lowest price is compared from one day's end to the next. A source brings a listing back only if none carried it, so one that joins at the same price or more doesn't overrule the log.
- On a day when any source drops a listing, a rise in that lowest price doesn't end a withdrawal in the log. The next change is measured from the risen price, so a cut from it relists the home, even above the price at which it was sold.
- A home that the log has as sold is relisted when its cheapest source drops it and then carries it again, even at the old price.
- A source drops a listing if it carried it at the end of the day before and doesn't at the end of this one, whether its export lacks it, withdraws it or names another home.
- An export has no dates to tell its rows by. So inside a quoted cell, a line is a row if it has just a row's cells, with a reference and either a price or a status, or with a reference that's one word with a digit.
- The log's reports come before the misnamed files'. Those, and the exports of one date, are in order of name.
- Until a changed export has been still for a second, it counts as it was before. One that's only renamed counts at once, as do all at the start.
- Deleting `log.csv` forgets its rows. While it can't be read, changes to the exports wait too.

### Days before the first row
- The first figure in a listing's rows settles when its ad went up, even if it's 0 or too small to change anything. Within a day the exports come first, by name, and then the log. Skipped rows and withdrawals give none.
- "day" or "days" may be in capitals, and needs no space before it. A figure may have leading zeros, but no comma.
- A file may have several columns of days. A row's figure is in the first of them that has one.
- A listing's first row is its first that's used. The days before it count even if the home's other listings were withdrawn then.
- An ad goes up no earlier than 0000-01-01, where the calendar starts.

### Repeats
- Addresses are compared without case, accents, punctuation outside a number, or the usual English abbreviations. A misspelled street is another street, and there's no key to join two listings by hand.
- A number that's marked, in the column or by a word such as Flat in the address, settles the apartment. So does a lone `4` or `4B` before the house number and street, and a row that marks another beside that is skipped.
- The column settles whether a slash is inside a number. So `Flat 2/1 Rose Court, Flat 2/1` is accepted with `2/1` there, and gives two numbers without it.
- With no marked number, an opening one (`4 Rose House`, `B4`) comes first, then a bare one after the street, then a description's ("Flat 4B is sunny"). But a description's outranks an opening one, which may be the building's.
- The column or the address may correct a described number, and another description may not, unless the listing has a marked number.
- Two listings with no marked number stay apart if they differ in any one of those three places.
- A point between digits is part of a number, so 2.01, 2.1, 2-01 and 201 are four apartments. Beside a letter, a point, hyphen, space or leading zero makes no difference: G.01 is G1. A word in a number isn't shortened, so 4 North isn't 4N.
- A floor, a block or a count of bedrooms is left out in reading the street, the house and the town, so it parts no listings. An address with nothing else has no street.
- After a street with no house number before it, four digits that open a town's name are no apartment. A part such as `Plot 2` or `House 2` there is the house number.
- An address with a full British postcode and no street, such as `Flat 4, N1 2AB`, is compared only with others like it at that postcode.
- Different house numbers or towns keep listings apart too, even through a third. A town is known by its first word, with any prefix such as San, New or North, so Palm Springs may be taken for Palm Beach, and York for New York.
- A listing's latest full postcode is the one that counts, and only in its address. A difference in the second half alone parts nothing, and nor does a first half that stands alone, such as `NW1`, or a postal number, such as the 4 of `Dublin 4`.
- Two listings are the same size if their areas are within 5% and their bedrooms don't differ. How much of their descriptions has to match:

  | They share | Same size | An area is missing | Another size |
  |-|-|-|-|
  | house and apartment number | nothing | nothing | 25% |
  | house number | 25%, or one has no description | 50% | never joined |
  | only the street | 60% | never joined | never joined |

- Every description that either listing has had is compared, and the pair that matches best counts. One with only words such as "a", "flat" or "house" is no description.
- Two listings that were alike while one had no description stay so when it gains one, for as long as their addresses and sizes would do without one. That's judged just before the row that describes it. A log's rows count one at a time, and an export's all at once.
- A listing that resembles two homes that have to stay apart goes to the one that it resembles more, by the table's row, then its column, and then the descriptions. In a tie it goes to the listing that's nearer in area, where a missing area is the farthest, then to one of its own agent's, and then to the earlier.

### Histories
- Days between a withdrawal and a relisting don't count. A home has been on the market for 0 days on the day that it's listed, and the day of a withdrawal doesn't count.
- Only the price at the end of a day matters, so a home that changes agents within a day is never withdrawn.
- A home that comes and goes within a day is shown to have done so, at the lowest of its agents' last prices that day. That price can end a dismissal.
- When the cheapest agent withdraws and a dearer one goes on, that's a price rise.
- Needs are judged by the home's latest price and by its cheapest listing's size. A size that nobody states doesn't rule it out. Withdrawn homes stay in the lists, and sink as newer news arrives.
- A place's words have to be together in an address. A street and a town may be given as one place, such as `High Street, Ely`.

### Choices
- A drop is to below the price at which the home was dismissed. A rise that's then taken back isn't one, and nor is a drop that's taken back within its day.
- A dismissal that a drop has ended stays ended, even if the price goes back up.
- If a home has an apartment number when it's dismissed, the dismissal stays with that apartment: with each home that has that number and one of the dismissed listings. It never hides another apartment or house number, or a home that had already been separated from it.
- So a home whose number is corrected comes back, even if that was only the `E14` of `12 Maple St, E14`.
- It follows a town or postcode that the apartment's own listings correct, unless some of them stay behind with its number. It doesn't follow a listing that goes over to another town's home.
- If I separate its listings, it stays with the one whose price I turned down, but still never hides another number.
- If none of the dismissed listings is in a home with the number any more, it hides the turned-down listing's home if that has no number, or else whatever has that number at that address.
- A drop is judged by the listings that the apartment has now. So one that proves to have been the neighbor's doesn't count. Nor does a lower price that was withdrawn before the dismissal, when the turned-down listing leaves.
- A dismissal of a home with no number, or one that was saved without its number, belongs to the listing whose price was turned down. It doesn't follow a listing that's separated from that one.
- A choice that can't be saved isn't made, and the screen says so. A damaged file of choices is never overwritten.
- To take back a separation from an earlier run, delete it from the file of choices.
