# Notes

## Open questions
SPEC.md is a brief, so these are decisions that the owner may want to change.

- **What is in the file of listings?** It's taken to be a CSV log that only grows. Each row says what one agent advertised on one date, and a withdrawal is a row too. A listing whose rows are deleted is forgotten, and isn't taken to be withdrawn.
- **What is the price of a home that several agents advertise?** The lowest that any of them asks.
- **Do the days between a withdrawal and a relisting count?** No, only the days on which the home was advertised.
- **What is a drop, for a dismissed home?** A price below the one at which it was dismissed. A rise that's then taken back isn't one.

## Rules that must always hold
1. Listings with different stated apartment numbers are never shown as one home, even through a third listing.
2. Two listings that I separated stay apart, whatever arrives later, and after a restart.
3. A day on which several agents advertised a home counts once.
4. A home is announced as new only once, and a price cut means that I can really have it for less.
5. A home that I dismissed stays away until its price drops, and then it comes back.
6. No listing goes missing: each is in exactly one home, and I'm told of a row that can't be used.
