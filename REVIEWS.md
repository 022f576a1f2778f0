# Reviews

## 2027-01-09, at 98964a0

I found no leak, wrong answer or panic. I found two kinds of dataset with viewers whose review takes
minutes.

### What I tried
- 100,000 random reviews against a separate model that uses fractions and tries every subset. They
  had up to 15 fields and 8 recipients, sums, equations, relationships, groups, cycles of viewers,
  late declarations, tied and largest values, and both default and low effort. Every list, cost and
  `is_cheapest` agreed.
- Empty and odd names, an empty group, seeing oneself, and unknown viewers.
- Times for a sum of 100,000 parts, trees of totals, a hierarchy of 100,000 recipients, 1,000 viewers
  of a group of 10,000, and tables with viewers. Only the cases below were slow.

### Bugs

**1. A review takes minutes when a few hundred viewers each have one part of a total.** Here 400
employees each know their own pay, and all see the notices:

```stet
import leaks { Dataset }

fn main() {
  var dataset = Dataset.new()
  dataset.add_secret("boss")
  dataset.add_field("total", 1_000)
  dataset.add_recipient("notices")
  pay = List.filled_by(400, n => "pay {n}")
  for n, field in pay {
    dataset.add_field(field, 1)
    dataset.add_recipient("employee {n}")
    dataset.add_viewer("employee {n}", sees: "notices")
    dataset.record("employee {n}", [field])
  }

  dataset.add_equation("payroll", pay + ["boss", "total"])
  review = dataset.review("notices", pay + ["total"])
  Console.print("cost {review.cost()}, cheapest {review.is_cheapest}")
}
```

- Right: withhold any two pay fields, at a cost of 2, in seconds at most. The default effort is meant
  to take under a second. README.md allows another search only "each time that the number of such
  viewers doubles", which is about ten searches here. It gives under a second for 1,000 viewers.
- Seen: `cost 2, cheapest false`, after **224 s** in an optimized build. With `effort: 0`, the same
  cost takes 1 ms.
- 100 employees take 2.4 s, and 200 take 62 s. With a sum in place of the equation, 100 take 8 s and
  200 take 32 s. It isn't just ties: 200 with a sum and values drawn from 10 to 19 take 21 s.

**2. A review takes minutes when each viewer in a chain has a different way to one secret, even with
no effort.** Declare the secret "salary" and the recipient r0. For each i from 1 to 1,000, declare
b*i* (worth 8), p*i* (worth 2) and an equation of salary, b*i* and p*i*. Recipient r*i* sees
r*i-1*, and has b*i* recorded. Review all of the p fields for r0.

- Right: withhold them all, at a cost of 2,000, in about a second. README.md says that when viewers
  each need different fields withheld, 1,000 viewers and 3,000 fields take under a second, and that
  time grows with the square. There are no needless views here.
- Seen: that answer, after **319 s**, or 315 s with `effort: 0`. A chain of 200 takes 1.6 s, and one
  of 400 takes 18 s, so time grows with the cube or faster. If all 1,000 see r0 directly instead, the
  same cost takes 1.5 s.

### Named gaps, for the owner to decide
I tried each of these. All are as README.md or NOTES.md says, and each could hurt a user. Salary,
bonus and percent are as in the README's first example.

- **A view can't be ended.** README.md says to go on declaring one that has. If Ann once saw Bo, and
  salary is recorded for Bo after that, it counts as already exposed to Ann. She's then approved bonus
  and percent, which really give it to her. But if the view is left out of the next run, she's
  approved percent, though she saw his bonus. Should there be a way to say what a former viewer kept?
- **A view that's declared too widely removes protection** in the same way, and `approve` doesn't
  mention it.
- **`add_viewer` can expose a secret without saying so.** Approve bonus for Bo and percent for Ann,
  and then declare that Ann sees Bo. It succeeds, and only a review for Ann shows the leak. Bo's still
  lists salary as protected.
- **Equations aren't solved together.** With secrets a and b, and equations for their sum and their
  difference, both of those are approved, and a and b are called protected.
- **Ranges aren't considered.** The total of two secret counts is approved, though a total of 0 would
  give both.
- **A table's time and memory are multiplied by its viewers.** Take a table of 100 by 100 with row and
  column sums, and secrets on its diagonal. A review of it all takes 1.4 s. With 100 viewers who each
  have one row, it takes 130 s and 3.7 GB, and about the same with `effort: 0`. README.md mentions a
  copy for each viewer, but its figures don't suggest this.
- **The cost can be far from the cheapest.** A ledger of 1,000 days, declared as sums, loses every
  balance, at a cost of 5,000. An effort of 2,000,000,000 finds the cost of 9, and takes no longer.
- **The open question in NOTES.md:** once Ann has the bonus, Bo is refused the percent because she
  sees him. I read rule 1 as requiring that.

## 2027-01-09, a second review, at 22efe8f

I found no leak, wrong answer or panic. I found four more kinds of dataset that take minutes or many
gigabytes. The first has no viewers. Times are for an optimized build, and varied by up to three times
between runs, so I give a range where I have one.

### What I tried
- 20,000 random datasets of 15 to 60 fields, with the largest weights and values among them. In each,
  I shuffled the declarations, changed the effort, repeated views, replaced each group of two by two
  views, approved the safe fields, and carried the history to a new dataset. The answers agreed where
  they should, and nothing beat a cost that was called the cheapest.
- Half of those had no viewers, and got the same reviews and derivations as at 12ea168, before viewers
  were added.
- Times for over 2,500 random forms of 500 to 20,000 records, with and without sums, mostly at the
  default effort. Also tables that are thin or have random secrets, rolling and year-to-date totals,
  stock ledgers, and viewers together with sums.

### Bugs

**1. A payroll with one allowance and two totals takes a minute and a half, and 8 GB.**

```stet
import leaks { Dataset, Part }

fn main() {
  var dataset = Dataset.new()
  dataset.add_recipient("auditor")
  dataset.add_field("allowance", 2)
  dataset.add_field("total base", 100)
  dataset.add_field("total gross", 100)
  base = List.filled_by(6_000, n => "base {n}")
  gross = List.filled_by(6_000, n => "gross {n}")
  for n, salary in base {
    dataset.add_secret(salary)
    dataset.add_field(gross[n], 5)
    dataset.add_sum("pay {n}", gross[n], [Part { field: salary }, Part { field: "allowance" }])
  }

  dataset.add_sum("base", "total base", base.map(field => Part { field }))
  dataset.add_sum("gross", "total gross", gross.map(field => Part { field }))
  review = dataset.review("auditor", gross + ["allowance", "total base", "total gross"])
  Console.print("cost {review.cost()}, cheapest {review.is_cheapest}")
}
```

- Right: a review in seconds at most. README.md warns that linked sums grow with the square, but
  `approve` judges this whole request in 0.1 s, and without the sum "base" so does `review`. The best
  answer withholds the allowance and "total base", at a cost of 102, and `approve` accepts the rest.
- Seen: `cost 30000, cheapest false`, after **91 s and 7.9 GB**. Every gross is withheld.
- 3,000 employees take 17 s and 2 GB, and the same with `effort: 0`. 1,000 take 1 s, and already lose
  every gross. 100 get the cost of 102.

**2. With sums and viewers, approving a field that's linked to nothing takes minutes.** Declare the
fields b0 to b500 and p1 to p500, with the sums b*i* = b*i-1* + p*i*. Add a secret and a field "menu",
neither of which is in any sum. Record every p for "notices". Each of 1,000 recipients sees "notices",
and has b500 recorded. Approve "menu" for "notices".

- Right: it succeeds in about a second, since nothing leads to the secret. README.md gives a second
  for a chain of 500 days, and says that a viewer takes time for what they have beyond the one they
  see, which here is the same one field. Its slow cases for `approve` need a large history.
- Seen: it succeeds after **126 to 142 s**. With 100 viewers, `approve` takes 7 s and `review` takes
  15 s. With no viewers it takes 18 ms, and with all 1,000 and equations in place of the sums, 24 ms.
- It isn't only chains, for which README.md advises equations. Take 3,000 sums gross*i* = base*i* +
  allowance, with each base secret. Employee *i* sees "notices", and has gross*i* and base*i*
  recorded. Approving "menu" takes 9 to 18 s, and reviewing it takes 16 to 41 s, in 2.3 GB. With
  equations, each takes under 0.1 s. For 5,000 employees, `approve` takes 81 s and about 7 GB.
- This differs from the first review's table with viewers, since no viewer is at risk here.

**3. A review needs gigabytes when many viewers' secrets rest on one long total.** Declare 5,000
invoices (worth 5), "profit" (worth 100), and one equation of them all. For each of 5,000 employees,
declare the secret bonus*i*, the field share*i*, and an equation of those two and "profit". Employee
*i* sees "notices", and has share*i* recorded. Review the invoices, without "profit", for "notices".

- Right: withhold one invoice, at a cost of 5, in little memory. README.md says that 10,000 viewers
  who would each learn a different secret take a second or two. It warns of memory for viewers only
  where they need different fields withheld, and here one field does for all. No derivation was asked for.
- Seen: that answer, after 9 s and **6.2 GB**, and the same with `effort: 0`. I stopped 10,000 of each
  when it passed **12 GB**. If "profit" is requested too, 10,000 of each take 2 s and 30 MB.

**4. With sums, 10,000 viewers who would each learn a different secret take minutes.** Declare
"allowance" (worth 2). For each of 10,000 employees, declare the secret base*i*, the field gross*i*,
and the sum gross*i* = base*i* + allowance. Employee *i* sees "notices", and has gross*i* recorded.
Review "allowance" for "notices".

- Right: withhold it, in the "second or two" that README.md gives for 10,000 such viewers. With
  equations in place of the sums it takes 0.7 s, but README.md says to prefer a sum wherever it fits.
- Seen: that answer, after **59 s** with `effort: 0` in one run, and **141 s** at the default effort
  in another. 3,000 take 2.7 s with either. `approve` refuses the 10,000 in under 0.1 s.

### Named gaps, for the owner to decide
These are beyond the first review's list. README.md or NOTES.md allows each.

- **Some small sets of sums are slow, and README.md's table has no row for them.** A table of 7 by 7
  by 7 by 7 with all its totals, and 30 secret cells, takes 71 to 98 s. That's fewer cells than the 15
  by 15 by 15 that's listed at five seconds. 400 totals, each of 5 secrets drawn from 400, take 17 s,
  and 500 of 500 hadn't finished after 30 s. `effort: 0` doesn't help with either.
- **One derivation can take gigabytes.** If 10,000 fields give 10,000 others by one relationship, and
  those give a secret, the review takes 5 ms. But `derivation` takes 3.9 GB, since each step lists
  all 10,000 inputs.
- **Carrying a history over can change which secret is named beside a withheld field.** That happened
  in 18 of the 20,000 datasets, where the field would expose several. Passing `released_to` to `record`
  joins separate releases into one. The lists of fields and secrets, and the cost, stayed the same.
