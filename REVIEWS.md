# Reviews

## 2027-01-08, of 9773672
I ran the built program in a terminal, on about 100 small files and folders:

- **Days and sold homes:** odd figures, figures after gaps and in skipped rows, and sales in the log against drops, rises and cuts. The ticket's rules held.
- **Files:** cut short, pasted twice, with footers, in Latin-1, linked, and replaced while in use. Only a rewrite that kept both the size and the modification time went unnoticed.
- **Choices:** dismissing, separating, undoing, two copies on one file of choices, and restarts. None was lost.
- **Size:** five different years of 1,000-row exports each opened within 1.5 s, and so did one with 500 dismissals.
- **Addresses and descriptions,** where all four bugs are.

### Bugs
Bug 1 has since been fixed. Each shows a false price cut, with nothing reported. Bugs 1, 3 and 4 use this file, with the addresses or descriptions that they give:

    date,agent,reference,price,address,area,bedrooms,description
    2026-12-01,Acme,A1,300000,"FIRST",72,2,
    2026-12-10,Birch,B1,250000,"SECOND",72,2,

**1. Two apartments are joined if a space comes before their two letters.**
- Input: `Apt 4 NE, 12 Maple St, Ely` and `Apt 4 SW, 12 Maple St, Ely`. It's the same for `12 Maple St, Apt 4 NE` and `…Apt 4 SW`, and, opening the address, for `Apt 4 AB` and `Apt 4 CD`, `Apt 4 North` and `Apt 4 South`, and `Apt 2 Front` and `Apt 2 Rear`.
- Right: two homes, as `Apt 4NE` and `Apt 4SW` are. SPEC.md never joins different stated numbers, README.md counts a number whole with its letters, and NOTES.md says that a space beside a letter makes no difference.
- Seen: one home, Price cut, 250,000, -50,000, 2 ads. The other way round, `Apt 4NE` and `Apt 4 NE` are two homes that both arrive. Nor does the column help: with `4 NE` there, the first row is skipped, since "it gives two apartment numbers, 4ne and 4".

**2. A reference that moves to another named house brings its price to the first.**
- Input, in a file with the header above. Two exports do the same.

      2026-12-01,Acme,A1,300000,"Rose Cottage, Mill Lane, Ely",72,2,
      2026-12-10,Acme,A1,250000,"The Old Barn, Mill Lane, Ely",140,4,

  It's the same for `Flat 1, Rose House, Mill Lane, Ely` and then `Flat 1, Oak House, Mill Lane, Ely`.
- Right: the second row is skipped and reported. README.md skips a row that names another house, and by rule 8 of NOTES.md one home's price never shows as a cut in another.
- Seen: one home, The Old Barn, Price cut, 250,000, -50,000, with Rose Cottage's 38 days. Rose Cottage is gone, and one listing can't be separated from itself.

**3. A description's apartment number is missed in forms that README.md says are recognized.**
- Input: both addresses are `12 Maple St, Ely`. The descriptions are `Sunny corner home. Welcome to Apt 4M!` and the same with `5M`. Or they're `Welcome to Flat 4. Sunny corner home` and the same with `5`, where the space after the point is a no-break one (U+00A0, as in text from a web page) or is missing.
- Right: two homes, as with `Apt 4B!` and `Apt 5B!`, or with a plain space. Each number ends its clause, and neither form is among README.md's known misses.
- Seen: one home with no number, Price cut, 250,000, -50,000, 2 ads. The `Apt 5M!` listing also joins one at `Apt 4B, 12 Maple St, Ely` that's described as `Sunny corner home.`

**4. Homes in different towns are joined if the same words come before both towns.**
- Input: `Flat 4, 1 Rose Court, High St, Ely` and `Flat 4, 1 Rose Court, High St, Leeds`. It's the same for `12 Maple St, Ground Floor, Ely` and `…Ground Floor, Leeds`, and for `12 High St, City Centre, Leeds` and `…City Centre, Manchester`.
- Right: two homes. NOTES.md keeps different towns apart, and these differ in their first word.
- Seen: one home, Price cut, 250,000, -50,000, 2 ads.

### For the owner to decide
README.md or NOTES.md allows each of these, or leaves it open. I saw each, and it could mislead you.

- **An export that's cut off inside its last cell.** If that's the price, `300000` cut to `300` is a Price cut of 299,700 with no report, and brings back a dismissed home until the file is mended. README.md warns only of a cut at the end of a row.
- **Prose that looks like an apartment number.** `New A/C unit 2021, roof 2019` makes a house "#2021". If its next export says `unit 2022`, that row is reported, its cut is missed and the house shows as Withdrawn. Two agents who put `En-suite 1: shower` and `En-suite 2: bath` in different orders make one house into two.
- **A sold home still comes back** in three ways: its cheapest source drops it and carries it again (the open question), a dearer source cuts from 300,000 to 290,000 after it was sold at 280,000, or an export that had it twice keeps only the dearer row.
- **A sale counts for one agent only.** If another's stale ad is dearer, the sold home shows as Price up.
- **An export's `sold` is ignored, with no report,** for a listing that only the log has had. `Sold STC` is reported, but the home stays for sale and its days run on.
- **A source that you stop exporting carries its homes for good.** One export saved as `Portal` among `portal`'s keeps a home for sale at its old price, months after it has gone.
- **A first figure of 0 can't be bettered** by a later row in the log.
- **With no area or description, a house is never recognized.** Two agents' `12 Maple St, Ely` at one price both arrive, and no key joins them.
- **A reused reference may change town.** `12 Maple St, Ely` and then `12 Maple St, Leeds LS1 2AB` is a correction, and shows as a cut.
- **Other homes that are joined, with a false cut:** `Room 4` and `Room 5`; Flat 1 in `Block A` and in `Block B`; `Ground Floor Flat` and `Top Floor Flat`; `Flat 4 - sunny` and `Flat 5 - sunny` in descriptions; `-1` and `1` in the column; `Springfield, IL` and `Springfield, MA`; and `12 Church Lane` and `12 Church Lane End`.

## 2027-01-08, of 2a07d1b
This is the same code, so the bugs above still stand. I ran the built program in a terminal, on what that review left out:

- **Addresses:** which part is taken for the street, numbered roads, other countries' forms, and 72,000 random rows. Five of the bugs are here, though the random rows found none.
- **Homes over time:** reworded ads, relistings after a separation, and deleted exports.
- **Needs:** `--place` and `--min-area`.
- **With no bug found:** bursts of keys, tiny and resized screens, control characters, extreme prices and dates, midnight, byte order marks and line endings, odd file names, a folder or link replaced while in use, and choices that are linked, empty or can't be saved.

### Bugs
Bugs 1, 2 and 3 have since been fixed, and so has the relisting that got around a separation, below. Bugs 2, 4, 5 and 6 use this file, with the addresses that they give. "Joined" means one home, Price cut, 250,000, -50,000, 2 ads, with nothing reported.

    date,agent,reference,status,price,address,apartment,area,bedrooms,description
    2026-12-01,Acme,A1,,300000,"FIRST",,72,2,
    2026-12-10,Birch,B1,,250000,"SECOND",,72,2,

**1. Rewording an ad splits a house's history, and can bring back a dismissed house.**
- Input, under that header:

      2026-08-01,Acme,A1,,300000,"12 Maple St, Ely",,72,2,Brick cottage with a walled garden and wood stove
      2026-11-01,Acme,A1,withdrawn,,,,,,
      2026-12-10,Birch,B1,,280000,"12 Maple St, Ely",,72,2,Brick cottage with a walled garden and wood stove
      2026-12-20,Birch,B1,,,,,,,"Open house this Saturday, no chain"

- Right: one home, "Back, cut", -20,000, 121 days, as it is without the last row. That row changes no address or size, and by rule 4 of NOTES.md a home is announced as new only once.
- Seen: two homes. One is Arrived with 29 days and no cut, and the other is Withdrawn with 92.
- With a dismissal: keep just the first and third rows, both at 300,000, and press `d`. Then add the last row, dated today. The house is back on the shortlist as Arrived at 300,000, also after a restart. SPEC.md and rule 5 keep it away until its price drops.

**2. Homes in different streets or houses are joined if the address has another number in it.**
- Input, any of these pairs:
  - `Mill Lane, Dublin 4` and `Baggot Street, Dublin 4`
  - `Mill Lane, Sydney NSW 2000` and `George Street, Sydney NSW 2000`
  - `Bahnhofstrasse 12, 9000 St. Gallen` and `Marktgasse 7, 9000 St. Gallen`
  - `2 bed flat, Mill Lane, Ely` and `2 bed flat, Mill Road, Ely`
  - `Apt 4, Floor 2, 12 Broadway, Ely` and `Apt 4, Floor 2, 40 Broadway, Ely`
  - `Flat 4, Block 2, 12 Maple Grove, Ely` and `Flat 4, Block 2, 40 Maple Grove, Ely`
  - `100 Highway 12, Apt 4, Ely` and `100 Highway 14, Apt 4, Ely`. So too with `County Road 12` and `14`, or `W Avenue J` and `K`.
- Right: two homes, as `Mill Lane, Dublin` and `Baggot Street, Dublin` are. NOTES.md keeps different streets and house numbers apart, and by rule 8 one home's price never shows as a cut in another.
- Seen: joined. The other way round, if an export's `12 Maple Grove, Ely` becomes `Floor 2, 12 Maple Grove, Ely` with a cut, the home shows as Withdrawn. The row is reported: "this reference is for street maple grove, and not floor".

**3. One row makes the program panic, and takes the whole shortlist with it.**
- Input, under that header:

      2026-12-01,Acme,A9,,200000,"9 Elm Rd, Ely",,,,
      2026-12-01,Acme,A1,,300000,"Flat 2/1 Rose Court, Flat 2/1, Glasgow",2/1,,,

  `Unit 4/12 Maple Street #4/12, Ely` with `4/12` in the column leaves no list either.
- Right: both homes, or else Elm Rd and a reported row, as when the column is blank (rule 6).
- Seen: no homes, and only "A bug stopped the last change. Details are shown when you quit." `q` doesn't quit, though Ctrl-C does. The panic is `src/listings.stet:112 "it was tidied when it was read"`. If the row is added while the program runs, the screen stops following the file, and a later cut in Elm Rd doesn't show.

**4. In a town or street with `Ste` or `Flat` in its name, different apartments are joined, and sound rows are skipped.**
- Input: `12 Maple St, 4B, Flat Rock, MI` and `12 Maple St, 5B, Flat Rock, MI`. Or both addresses are `1200 Rue Ste-Catherine, Montreal`, or both `12 Maple St, Sault Ste. Marie, MI`, with no sizes and the descriptions `Apt 4 is sunny.` and `Apt 5 has a patio.`
- Right: two homes, as those descriptions give at `12 Maple St, Detroit, MI`. SPEC.md never joins different stated numbers, and README.md recognizes both forms.
- Seen: joined. The column, which README.md calls the sure way, doesn't help: `12 Maple St, Flat Rock, MI` with `4` there is skipped, since "it gives two apartment numbers, 4 and rock". So are `12 Maple St, Apt 4, Sault Ste. Marie, MI` and `1200 Rue Ste-Catherine, Apt 4, Montreal`.

**5. One home arrives twice if an agent leaves out the comma before the town.**
- Input: `12 Maple Grove Ely` and `12 Maple Grove, Ely`. It's the same for `12 Maple Street St Albans`, `12 Maple Street West Bromwich` and `12 Maple St Hartford CT 06103`, each against its form with commas.
- Right: one home with its cut and 38 days, as for `12 Maple Street Ely`. NOTES.md compares addresses without punctuation.
- Seen: two homes, both Arrived, and no cut.

**6. `--place` misses a ZIP code that's written in full.**
- Input: `8 Elm St, Boston, MA 02134-1234` and `9 Elm St, Boston, MA 02134`, with `--place 02134`.
- Right: both on the shortlist. A place may be a postcode, and both homes are in this one.
- Seen: 8 Elm St is under "Outside your needs".

### For the owner to decide
README.md or NOTES.md allows each of these, or leaves it open. I saw each.

- **A relisting gets around a separation.** Separate Acme's A1 (72 m2, 300,000) from Birch's B1 (69 m2, 250,000), both at `12 Maple St, Ely`. When Birch withdraws B1 and relists it unchanged as B2, B2 joins A1, and the false cut is back.
- **A listing with no size joins two of different sizes.** At one address with one description, 140 m2 with 4 beds and 45 m2 with 1 bed are two homes. A third ad with no size makes them one, with a cut of 250,000. NOTES.md says "never joined", but not whether that holds through a third.
- **Deleting old exports can end a dismissal,** if the house has since been relisted under a new reference.
- **A dismissal can hide an unrelated home.** Dismiss Acme's A1 at `12 Maple St, Ely`, and start a new file in which A1 is `9 Elm Rd, Leeds` at a higher price. That starts out dismissed. By default, all files share one set of choices.
- **References that change with every export are slow.** For 1,000 homes with 40-word descriptions, 90 daily exports took 4 s to open, 180 took 17 s, and a year took 53 s and 3 GB. A year with new references each week took 2.5 s.
- **Places are matched by whole words, anywhere in the address.** `--place SW1` leaves out `SW1A 1AA`, and `--place York` takes in `1 York Road, London`.
- **A column named `unit` is always the apartment.** With `775` under `area` and `sq ft` under `unit`, the home is "#SQFT".
- **Numbers in words are missed unless a comma follows.** `Flat One Rose House, 12 Maple St, Ely` joins `Flat Two Rose House, …`.
- **Other spellings that make one home arrive twice:** `12 A` and `12A`, `Close` and `Cl`, `Circle` and `Cir`, and `Apt N° 4` and `Apt 4`.
