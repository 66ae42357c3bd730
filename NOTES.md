# Notes

## Open questions
- Should two levies that the rules don't name be refused if they differ only in capitals? `SCHOOLS`
  beside `Schools` counts as another levy, and lowers the revenue. Naming Schools in the rules, at
  0%, prevents that.
- Should a misplaced file be refused if it isn't a CSV file and its name isn't exact? An
  `agreements.xlsx` in the folder for `open` is ignored, and so is a `District.json` in a year's.

## Rules that must always hold
1. Splitting or merging parcels preserves their total starting value exactly.
2. No agreement receives more than its cap, or more than it has claimed.
3. No agreement draws on uncollected tax.
4. Nobody is paid while an agreement ahead of them could still take the money, and an unpaid claim
   is never forgotten.
5. An appeal creates an adjustment in the current year and leaves earlier statements untouched.
6. A year is closed once, and wholly or not at all.
7. Every cent that comes into the fund is on a statement as paid out or still held.
8. An appeal that raises a bill brings in nothing until the extra tax is collected.
9. No appeal or payment raises a parcel's tax on growth by more than it raises the tax collected
   from that parcel.
10. Whenever a run changes what a parcel has overpaid for a closed year, its statement shows the old
    amount and the new, to the cent.
11. What's overpaid is never revenue.
12. No payment takes an agreement past what it has earned from its own project's collected tax.
13. A parcel's tax for a year counts toward one project at most, and once that year is closed, no
    split, merger or listing changes which.
14. No cap changes without that year's statement showing the old amount and the new.
15. An amendment changes nothing but the lifetime cap of the agreement that it names. Its other
    terms, first tax year and claims stay, and so do earlier statements.
16. Changing the capitals in a name never gets an agreement a second cap, or a claim a second
    payment.
17. An input file in a command's folder is either read or refused.
18. Adding a wholly blank row never changes a statement, or whether a file is accepted.

## Other rules
- The district's own rules are the share of each levy that is captured, whether one parcel's loss
  offsets another's growth, how a partial payment is divided, an administration fee, what becomes
  of a surplus, and the last year of capture. They're fixed when the ledger is opened.
- A developer gives no money back after an appeal. The fund carries a deficit, and nobody is paid
  until later tax has made it up.
- The district has one fund, with nothing reserved for a project. So an agreement that has room may
  go unpaid, behind a higher priority or a deficit.
- An appeal can't change a frozen starting value.
- Only an agreement's lifetime cap can be amended, and not in the year in which it's first listed.
- Two amendments of one agreement in a year are refused, even if they agree or give the present cap.
- A project agreement that has been paid all of its cap can't have it raised, even if its share is
  still free. That includes one whose cap is 0, or was cut to what it had been paid.
- Collections have no receipt numbers, so a payment that's listed twice counts twice, up to the
  parcel's bill. A reversal in a later year corrects it.
- A bill is the value times the total mills, rounded half up to a cent. Revenue and the fee are
  rounded down.
- What's paid above a bill is shown as overpaid, for every tax year. It becomes tax only if an
  appeal raises that bill.
- When a base or a payment is divided, odd cents go to the shares that lost most by rounding, and
  then to whichever was listed first.
- A tax year's revenue is never below zero. A loss that's offset counts in full, paid or not.
- A year's run applies parcel changes, then projects, assessments, collections, appeals, amendments,
  agreements and claims, and pays last. Changes, appeals, agreements and claims go in their file's
  order, so a withdrawal goes below the claim that it takes back.
- A new lot may reuse any id that isn't in the district at that moment. No land enters or leaves.
- A new lot's project comes from its change, and never from an earlier parcel that had its id.
- A project that a merger has left with no parcels is still shown, and may be given parcels and
  agreements.
- Where losses are offset, a project bears only those of its own parcels. So the projects' revenue
  may come to more than the district's.
- An agreement's share of its project is free for a new one from the year after its lifetime cap is
  paid, since a run pays last. A cut to what it has been paid frees the share in that same year.
- An appeal that lowers a bill refunds the tax that was paid above the new one. That leaves what's
  overpaid as it was.
- The extra tax on a raised bill counts as it arrives, as a late payment. What was already paid
  above the old bill, even in the same run, counts on the appeal's own line.
- In a ledger that was saved before lowest bills were kept, each bill counts as that parcel's
  lowest so far.
- An appeal can't name the year that's being closed. Put its value in the assessments.
- The fee is a share of revenue to date, so an appeal takes back the fee on what it removes.
- Agreements of equal priority share in proportion to what each could take that year.
- Unpaid claims earn no interest and never expire. Claims above a lifetime cap are shown, and aren't
  paid unless it's raised. A surplus is released even if an annual cap or a lack of room leaves
  claims unpaid.
- AGREEMENTS and PROJECT AGREEMENTS go by priority, with equals in the order in which they were
  first listed.
- NEW CLAIMS shows each claim as it was read, so a withdrawal is negative.
- An agreement may be listed again with the same terms, and is refused with any others. Its project
  and share are terms too, its lifetime cap is the amended one, and it keeps its first tax year.
- Years after `last_year` close as usual, so that late tax, appeals and unpaid claims are settled.
- Every levy that the rules name has to be listed each year, even at 0 mills.
- Plain spaces around a name are trimmed. A new parcel, levy, project, agreement or reference is
  refused if it starts or ends with an unseen one, such as a no-break space. That includes a levy in
  `district.json`.
- An agreement, reference or captured levy that's already in a ledger goes on working, even if it
  would be refused as a new one.
- Two levies may differ only in capitals if the rules name both, or neither. So may two parcels or
  two projects.
- Extra columns are ignored, apart from the four that README.md lists for `amendments.csv`, but two
  columns can't have the same heading. `agreements.csv` is refused if a heading differs from
  `project` or `share` only in capitals or unseen spaces around it, even beside the right one. Plain
  spaces and tabs around any heading are trimmed.
- A row whose cells are all blank is ignored, quoted or not, whatever its width or place. Line
  numbers in messages still count it. Any other row that lacks a required cell is refused.
- A year's folder is refused if it has an optional file's name with another ending or none, such as
  `appeals.xlsx`, unless `appeals.csv` is there too.
- A file whose name starts with a dot is ignored, in any folder.
