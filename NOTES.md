# Notes

## Open questions about the spec
- **Which rules are "the district's own"?** We took them to be: the share of each levy that is
  captured, whether one parcel's loss offsets another's growth, how a partial payment is divided,
  an administration fee, what becomes of a surplus, and the last year of capture. They're fixed
  when the ledger is opened.
- **Must a developer give money back after an appeal?** We assumed not. The fund carries a deficit,
  and nobody is paid until later tax has made it up.
- **Is an agreement paid only from its own project's parcels?** We assumed not. The district has
  one fund.
- **Can an appeal change a frozen starting value?** We assumed not, since the spec calls it frozen.

## Rules that must always hold
1. Splitting or merging parcels preserves their total starting value exactly.
2. No agreement receives more than its cap, or more than it has claimed.
3. No agreement draws on uncollected tax.
4. Nobody is paid while an agreement ahead of them could still take the money, and an unpaid claim
   is never forgotten.
5. An appeal creates an adjustment in the current year and leaves earlier statements untouched.
6. A year is closed once, and wholly or not at all.
7. Every cent that comes into the fund is on a statement as paid out or still held.
