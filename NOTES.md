# Notes

## Open questions
- **Should equations be solved together?** We apply one at a time. With secrets a and b, and
  equations for their sum and their difference, both of those are approved, though they give a and b
  exactly. A table's row and column totals can do the same. Stopping that needs each equation's
  coefficients, or else a rule that withholds more than is necessary.
- **Do groups that overlap all share?** If Ann shares with Bo, and Bo with Cy, we assume that Ann has
  what Cy was given. That may withhold more than is needed. It can also leak: if only Cy was given
  the salary, Ann counts as knowing it, and is approved the bonus and its percentage. So can a group
  whose sharing is really one-way. The alternative is to check each group by itself.
- **May a secret be sent once it's already exposed?** We never approve a secret itself, since a
  relationship may be declared out of caution and give only an estimate. But nothing else is withheld
  for its sake, not even the fields that exposed it. So someone with just an estimate is approved the
  fields that give it exactly. The alternative is to go on withholding those.
- **How low is "low-cost"?** Finding the cheapest set is NP-hard. We search for it with an effort
  that the caller can raise, and each review says whether its set is known to be the cheapest. If it
  isn't, there's no bound: form 39 in test/repeated.stet costs 999 by default, where 9 would do.

## Rules that must always hold
1. An approved release reveals no secret to anyone, through any chain of declared relationships.
2. What a recipient was given before counts, and so does what anyone they share with was given.
3. Each extra field that's withheld is necessary: restoring it alone would expose a secret.
4. A secret that earlier releases exposed is reported separately, and is never called protected.
5. Each exposed secret comes with a derivation that can be followed step by step.
6. An approved release is remembered, and a call that's refused changes nothing.
7. `released_to` leaves nothing out, since it's the only way to carry a history between runs.
8. Every call ends, and none panics.

## Other rules
- A name is compared exactly, so case and spaces matter. A field or a recipient can only be declared
  once. A relationship's name is just a label, and may be reused.
- The order of the names in a request, and any repeats, don't affect a review. Its lists are in the
  order that the fields were declared, and the same declarations and history give the same review.
- A call with several mistakes is refused for the first, in the order of its arguments, except that
  a negative value comes before a duplicate name.
- A relationship with no inputs, or an equation of one field, means that everyone knows its result.
  One that determines nothing is refused.
- A field that the recipient can already work out is never withheld, unless it's a secret.
- An exposed secret counts as known, so it can be a link in a chain to another.
- A new group or relationship also applies to earlier releases, and can make a secret already exposed.
- A derivation is one way to reach a secret, and may not be the shortest. One for a secret that's
  already exposed uses nothing from the request.
- Sharing can't be one-way.
