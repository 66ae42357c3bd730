# tif: Redevelopment Tax Growth Ledger

Carries a redevelopment district's frozen property values through parcel splits and mergers, works
out each year's tax on the growth above them, and pays it to capped reimbursement agreements by
priority. Appeals and late payments for closed years appear as adjustments in the current one.

## Running it

    stet build -o tmp/tif
    tmp/tif open tmp/ledger.json example/start         # freeze the starting (base) values
    tmp/tif close tmp/ledger.json 2024 example/2024    # close a year and print its statement
    tmp/tif preview tmp/ledger.json 2025 example/2025  # the same, but save nothing
    tmp/tif close tmp/ledger.json 2025 example/2025
    tmp/tif statement tmp/ledger.json 2024             # reprint a statement as it was issued
    tmp/tif parcels tmp/ledger.json                    # today's parcels and their bases

[The 2025 statement](test/statements/2025.txt) has a split, a merger, a late payment and an appeal.
Years close in order and can't be reopened, so preview first.

The exit code is 1 if the input is refused, 2 for a wrong command line or a file that can't be
read or written, and 3 if the command was carried out but its output was lost.

## Input files

Amounts are plain dollars, such as `1250.50`, and neither one nor a total may pass 10^15. `open`
reads `parcels.csv` (`parcel,base`) and the district's rules, in `district.json`:

| Rule | Meaning |
|-|-|
| `name`, `base_year` | The first year to close is the one after `base_year`. |
| `last_year` | Optional. Nothing is captured from later tax years. |
| `capture` | The percentage of each levy that the district keeps. Other levies aren't captured. |
| `losses` | A parcel below its base is `offset` against the others' growth, or `ignored`. |
| `partial_payments` | A partly paid bill is divided `pro_rata` between base and growth, or pays the `base_first`. |
| `admin_fee` | The percentage of revenue that the authority takes before any agreement. |
| `surplus` | What no agreement can take this year is `kept` in the fund, or `released` to the taxing bodies. |

Each year's folder needs the first three of these, and may have the rest:

| File | Columns | |
|-|-|-|
| `levies.csv` | `levy,mills` | Every levy on the bill, in dollars per $1,000 of value. At most 1,000 in all. |
| `assessments.csv` | `parcel,tax_year,value` | The taxable value of every parcel, after this year's changes. |
| `collections.csv` | `parcel,tax_year,amount` | Tax received since the last close, for this year or a closed one. A negative amount reverses a payment. |
| `changes.csv` | `change,action,parcel,weight` | Each change pools the bases of the parcels it `retire`s, and divides them by weight (such as acres) among those it `create`s. |
| `appeals.csv` | `parcel,tax_year,new_value` | Name the parcel as it was in that closed year. The refund is worked out for you, so don't also list it as a collection. |
| `agreements.csv` | `agreement,developer,priority,lifetime_cap,annual_cap` | New agreements. Priority 1 is paid first. `annual_cap` may be blank. |
| `claims.csv` | `agreement,reference,amount` | Newly approved costs, each with its own reference. A negative amount withdraws unpaid claims. |

A parcel's tax on growth is its bill less the tax on its base, as far as that has been collected.
A raise counts only as far as it has been collected too: the bill that's used here is the lowest
that the parcel has ever had for that tax year, or the tax collected on its present bill if that's
more. A tax year's revenue is the sum of its parcels' tax on growth, times the captured mills over
all the mills.

## What's proved

- Splits and mergers keep the total base exactly, and leave other parcels' bases alone.
- No agreement is paid more than its lifetime cap, its annual cap or its claims. Closing a year
  never drops an agreement, changes its terms or forgets a payment to it.
- In any year when an agreement is paid, all that has ever been paid or released is covered by the
  collections that were read, less refunds. No parcel contributes more than it has paid, or more
  than the tax on its growth.
- No appeal or payment raises a parcel's tax on growth by more than it raises the tax collected from
  that parcel. An appeal that raises a bill leaves revenue as it was, unless the owner had already
  paid more than the old bill. A bill that's paid in full counts in full, whatever it was before.
- Given each agreement's priority and what it's due, the available money is paid as far as it goes,
  and nobody gets any while an earlier priority is short. Supplying those figures is only tested.
- Only the next year can be closed. That adds one statement and changes no earlier one. Each appeal
  yields one adjustment, and together they equal the appeals' whole effect on revenue.
- A preview writes no file.

## What's only tested or checked

The exact bills, revenue, refunds, fees, shares and unpaid claims are only tested, as is the fact
that a statement adds up. Generated six-year histories are compared with a simple model. Reading
the input, printing and saving are tested too, the last under crashes, power cuts and two runs at
once. Each time a ledger is loaded, its caps and running totals are checked.

With 20,000 parcels that are all renumbered and appealed every year, closing 30 years took under
20 seconds in all and 830 MB of memory, and left a ledger of 260 MB.
