# Notes

## Open questions
There are none.

## Rules that must always hold
README.md and the comments in src/ cite these by number.

1. Splitting or merging parcels preserves their total starting value exactly.
2. No agreement receives more than its cap, or more than it has claimed. Changing the capitals in a
   name never gets an agreement a second cap, or a claim a second payment.
3. No agreement draws on uncollected tax.
4. Nobody is paid while an agreement ahead of them could still take the money, and an unpaid claim
   is never forgotten.
5. An appeal creates an adjustment in the current year, and nothing changes an earlier statement.
6. A year is closed once, and wholly or not at all.
7. Every cent that comes into the fund is on a statement as paid out or still held.
8. No appeal or payment raises a parcel's tax on growth by more than it raises the tax collected
   from that parcel. So a raised bill brings in nothing until the extra tax is collected.
9. What's overpaid is never revenue.
10. Whenever a run changes what a parcel has overpaid for a closed year, its statement shows the old
    amount and the new, to the cent.
11. No payment takes an agreement past what it has earned from its own project's collected tax.
12. A parcel's tax for a year counts toward one project at most, and once that year is closed, no
    split, merger or listing changes which.
13. An amendment changes nothing but the lifetime cap of the agreement that it names, and no cap
    changes without that year's statement showing the old amount and the new.
14. An input file in a command's folder is either read or refused.
15. Adding a wholly blank row never changes a statement, or whether a file is accepted.

## Other rules

### The year's run
- A run applies parcel changes, then projects, assessments, collections, appeals, amendments,
  agreements and claims, and pays last. Changes, appeals, agreements and claims go in their file's
  order, so a withdrawal goes below the claim that it takes back.
- The ledger is locked while a year is closed, so two runs at once take turns.
- Years after `last_year` close as usual, so that late tax, appeals and unpaid claims are settled.
- A bill is rounded half up to a cent. Revenue and the fee are rounded down.
- When a base or a payment is divided, odd cents go to the shares that lost most by rounding, and
  then to whichever was listed first.
- A tax year's revenue is never below zero. A loss that's offset counts in full, paid or not.

### Parcels and projects
- No land enters or leaves the district.
- A new lot may reuse any id that isn't in the district at that moment. It never takes its project
  from an earlier parcel that had that id.
- A project that a merger has left with no parcels is still shown, and may be given parcels and
  agreements.
- Where losses are offset, a project bears only those of its own parcels. So the projects' revenue
  may come to more than the district's.

### Appeals
- An appeal can't change a base or a closed year's rates, or name the year that's being closed. That
  year's value goes in the assessments.
- A parcel takes the value of its last appeal for a tax year. An appeal or a late payment has a row
  on the statement even if it changes the revenue by 0.00.
- An appeal that lowers a bill refunds the tax that was paid above the new one, and leaves what's
  overpaid as it was.
- The extra tax on a raised bill counts as it arrives, as a late payment. What was already overpaid,
  even in the same run, becomes tax only through such a raise, and counts on the appeal's own line.
- In a ledger that was saved before lowest bills were kept, each bill counts as that parcel's lowest
  so far.
- The fee is a share of revenue to date, so an appeal takes back the fee on what it removes.
- A developer gives no money back after an appeal. The fund carries a deficit, and nobody is paid
  until later tax has made it up.

### Agreements and claims
- An agreement may be listed again with the same terms, and is refused with any others. Its project
  and share are terms too, and it keeps its first tax year.
- An agreement that's paid the last of its lifetime cap frees its share of a project from the next
  year on, since a run pays last.
- Unpaid claims earn no interest and never expire. A surplus is released even if an annual cap or a
  lack of room leaves claims unpaid.
- AGREEMENTS and PROJECT AGREEMENTS go by priority, with equals in the order in which they were
  first listed. NEW CLAIMS goes in the file's order.

### Reading the input
- Every levy that the rules name has to be listed each year, even at 0 mills.
- Plain spaces around a name or a heading are trimmed. A parcel, levy, project, agreement or
  reference is refused if it starts or ends with an unseen one, such as a no-break space, and that
  includes a levy in `district.json`.
- An agreement, reference or captured levy that's already in the ledger is never refused for its
  unseen spaces or its capitals.
- Extra columns are ignored, apart from those that README.md names, but two columns can't have the
  same heading.
- A row is blank if all its cells are, quoted or not, whatever its width or place. Line numbers in
  messages still count it. Any other row that lacks a required cell is refused.
- A year's folder is refused if it has an optional file's name with another ending or none, such as
  `appeals.xlsx`, unless `appeals.csv` is there too.
- A file whose name starts with a dot is ignored, in any folder.
