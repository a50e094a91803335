# Reviews

## 2027-01-08, of 9773672
I ran the built program in a terminal, on about 100 small files and folders:

- **Days and sold homes:** odd figures, figures after gaps and in skipped rows, and sales in the log against drops, rises and cuts. The ticket's rules held.
- **Files:** cut short, pasted twice, with footers, in Latin-1, linked, and replaced while in use. Only a rewrite that kept both the size and the modification time went unnoticed.
- **Choices:** dismissing, separating, undoing, two copies on one file of choices, and restarts. None was lost.
- **Size:** five different years of 1,000-row exports each opened within 1.5 s, and so did one with 500 dismissals.
- **Addresses and descriptions,** where all four bugs are.

### Bugs
Each shows a false price cut, with nothing reported. Bugs 1, 3 and 4 use this file, with the addresses or descriptions that they give:

    date,agent,reference,price,address,area,bedrooms,description
    2026-12-01,Acme,A1,300000,"FIRST",72,2,
    2026-12-10,Birch,B1,250000,"SECOND",72,2,

**1. Two apartments are joined if a space comes before their two letters.**
- Input: `Apt 4 NE, 12 Maple St, Ely` and `Apt 4 SW, 12 Maple St, Ely`. It's the same for `12 Maple St, Apt 4 NE` and `…Apt 4 SW`, and, opening the address, for `Apt 4 AB` and `Apt 4 CD`, `Apt 4 North` and `Apt 4 South`, and `Apt 2 Front` and `Apt 2 Rear`.
- Right: two homes, as `Apt 4NE` and `Apt 4SW` are. SPEC.md never joins different stated numbers, README.md counts a number whole with its letters, and NOTES.md says that a space beside a letter makes no difference.
- Seen: one home, Price cut, 250,000, -50,000, 2 ads. The other way round, `Apt 4NE` and `Apt 4 NE` are two homes that both arrive. Nor does the column help: with `4 NE` there, the first row is skipped, since "it gives two apartment numbers, 4ne and 4".

**2. A reference that moves to another named house brings its price to the first.**
- Input, in a file with the header above. Two exports do the same.

      2026-12-01,Acme,A1,300000,"Rose Cottage, Mill Lane, Ely",72,2,
      2026-12-10,Acme,A1,250000,"The Old Barn, Mill Lane, Ely",140,4,

  It's the same for `Flat 1, Rose House, Mill Lane, Ely` and then `Flat 1, Oak House, Mill Lane, Ely`.
- Right: the second row is skipped and reported. README.md skips a row that names another house, and by rule 8 of NOTES.md one home's price never shows as a cut in another.
- Seen: one home, The Old Barn, Price cut, 250,000, -50,000, with Rose Cottage's 38 days. Rose Cottage is gone, and one listing can't be separated from itself.

**3. A description's apartment number is missed in forms that README.md says are recognized.**
- Input: both addresses are `12 Maple St, Ely`. The descriptions are `Sunny corner home. Welcome to Apt 4M!` and the same with `5M`. Or they're `Welcome to Flat 4. Sunny corner home` and the same with `5`, where the space after the point is a no-break one (U+00A0, as in text from a web page) or is missing.
- Right: two homes, as with `Apt 4B!` and `Apt 5B!`, or with a plain space. Each number ends its clause, and neither form is among README.md's known misses.
- Seen: one home with no number, Price cut, 250,000, -50,000, 2 ads. The `Apt 5M!` listing also joins one at `Apt 4B, 12 Maple St, Ely` that's described as `Sunny corner home.`

**4. Homes in different towns are joined if the same words come before both towns.**
- Input: `Flat 4, 1 Rose Court, High St, Ely` and `Flat 4, 1 Rose Court, High St, Leeds`. It's the same for `12 Maple St, Ground Floor, Ely` and `…Ground Floor, Leeds`, and for `12 High St, City Centre, Leeds` and `…City Centre, Manchester`.
- Right: two homes. NOTES.md keeps different towns apart, and these differ in their first word.
- Seen: one home, Price cut, 250,000, -50,000, 2 ads.

### For the owner to decide
README.md or NOTES.md allows each of these, or leaves it open. I saw each, and it could mislead you.

- **An export that's cut off inside its last cell.** If that's the price, `300000` cut to `300` is a Price cut of 299,700 with no report, and brings back a dismissed home until the file is mended. README.md warns only of a cut at the end of a row.
- **Prose that looks like an apartment number.** `New A/C unit 2021, roof 2019` makes a house "#2021". If its next export says `unit 2022`, that row is reported, its cut is missed and the house shows as Withdrawn. Two agents who put `En-suite 1: shower` and `En-suite 2: bath` in different orders make one house into two.
- **A sold home still comes back** in three ways: its cheapest source drops it and carries it again (the open question), a dearer source cuts from 300,000 to 290,000 after it was sold at 280,000, or an export that had it twice keeps only the dearer row.
- **A sale counts for one agent only.** If another's stale ad is dearer, the sold home shows as Price up.
- **An export's `sold` is ignored, with no report,** for a listing that only the log has had. `Sold STC` is reported, but the home stays for sale and its days run on.
- **A source that you stop exporting carries its homes for good.** One export saved as `Portal` among `portal`'s keeps a home for sale at its old price, months after it has gone.
- **A first figure of 0 can't be bettered** by a later row in the log.
- **With no area or description, a house is never recognized.** Two agents' `12 Maple St, Ely` at one price both arrive, and no key joins them.
- **A reused reference may change town.** `12 Maple St, Ely` and then `12 Maple St, Leeds LS1 2AB` is a correction, and shows as a cut.
- **Other homes that are joined, with a false cut:** `Room 4` and `Room 5`; Flat 1 in `Block A` and in `Block B`; `Ground Floor Flat` and `Top Floor Flat`; `Flat 4 - sunny` and `Flat 5 - sunny` in descriptions; `-1` and `1` in the column; `Springfield, IL` and `Springfield, MA`; and `12 Church Lane` and `12 Church Lane End`.
