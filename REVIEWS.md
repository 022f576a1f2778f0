# Reviews

## 2027-01-09, at 98964a0

I found no leak, wrong answer or panic. I found two kinds of dataset with viewers whose review takes
minutes.

### What I tried
- 100,000 random reviews against a separate model that uses fractions and tries every subset. They
  had up to 15 fields and 8 recipients, sums, equations, relationships, groups, cycles of viewers,
  late declarations, tied and largest values, and both default and low effort. Every list, cost and
  `is_cheapest` agreed.
- Empty and odd names, an empty group, seeing oneself, and unknown viewers.
- Times for a sum of 100,000 parts, trees of totals, a hierarchy of 100,000 recipients, 1,000 viewers
  of a group of 10,000, and tables with viewers. Only the cases below were slow.

### Bugs

**1. A review takes minutes when a few hundred viewers each have one part of a total.** Here 400
employees each know their own pay, and all see the notices:

```stet
import leaks { Dataset }

fn main() {
  var dataset = Dataset.new()
  dataset.add_secret("boss")
  dataset.add_field("total", 1_000)
  dataset.add_recipient("notices")
  pay = List.filled_by(400, n => "pay {n}")
  for n, field in pay {
    dataset.add_field(field, 1)
    dataset.add_recipient("employee {n}")
    dataset.add_viewer("employee {n}", sees: "notices")
    dataset.record("employee {n}", [field])
  }

  dataset.add_equation("payroll", pay + ["boss", "total"])
  review = dataset.review("notices", pay + ["total"])
  Console.print("cost {review.cost()}, cheapest {review.is_cheapest}")
}
```

- Right: withhold any two pay fields, at a cost of 2, in seconds at most. The default effort is meant
  to take under a second. README.md allows another search only "each time that the number of such
  viewers doubles", which is about ten searches here. It gives under a second for 1,000 viewers.
- Seen: `cost 2, cheapest false`, after **224 s** in an optimized build. With `effort: 0`, the same
  cost takes 1 ms.
- 100 employees take 2.4 s, and 200 take 62 s. With a sum in place of the equation, 100 take 8 s and
  200 take 32 s. It isn't just ties: 200 with a sum and values drawn from 10 to 19 take 21 s.

**2. A review takes minutes when each viewer in a chain has a different way to one secret, even with
no effort.** Declare the secret "salary" and the recipient r0. For each i from 1 to 1,000, declare
b*i* (worth 8), p*i* (worth 2) and an equation of salary, b*i* and p*i*. Recipient r*i* sees
r*i-1*, and has b*i* recorded. Review all of the p fields for r0.

- Right: withhold them all, at a cost of 2,000, in about a second. README.md says that when viewers
  each need different fields withheld, 1,000 viewers and 3,000 fields take under a second, and that
  time grows with the square. There are no needless views here.
- Seen: that answer, after **319 s**, or 315 s with `effort: 0`. A chain of 200 takes 1.6 s, and one
  of 400 takes 18 s, so time grows with the cube or faster. If all 1,000 see r0 directly instead, the
  same cost takes 1.5 s.

### Named gaps, for the owner to decide
I tried each of these. All are as README.md or NOTES.md says, and each could hurt a user. Salary,
bonus and percent are as in the README's first example.

- **A view can't be ended.** README.md says to go on declaring one that has. If Ann once saw Bo, and
  salary is recorded for Bo after that, it counts as already exposed to Ann. She's then approved bonus
  and percent, which really give it to her. But if the view is left out of the next run, she's
  approved percent, though she saw his bonus. Should there be a way to say what a former viewer kept?
- **A view that's declared too widely removes protection** in the same way, and `approve` doesn't
  mention it.
- **`add_viewer` can expose a secret without saying so.** Approve bonus for Bo and percent for Ann,
  and then declare that Ann sees Bo. It succeeds, and only a review for Ann shows the leak. Bo's still
  lists salary as protected.
- **Equations aren't solved together.** With secrets a and b, and equations for their sum and their
  difference, both of those are approved, and a and b are called protected.
- **Ranges aren't considered.** The total of two secret counts is approved, though a total of 0 would
  give both.
- **A table's time and memory are multiplied by its viewers.** Take a table of 100 by 100 with row and
  column sums, and secrets on its diagonal. A review of it all takes 1.4 s. With 100 viewers who each
  have one row, it takes 130 s and 3.7 GB, and about the same with `effort: 0`. README.md mentions a
  copy for each viewer, but its figures don't suggest this.
- **The cost can be far from the cheapest.** A ledger of 1,000 days, declared as sums, loses every
  balance, at a cost of 5,000. An effort of 2,000,000,000 finds the cost of 9, and takes no longer.
- **The open question in NOTES.md:** once Ann has the bonus, Bo is refused the percent because she
  sees him. I read rule 1 as requiring that.
