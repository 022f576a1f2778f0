# Notes

## Open questions
None.

## Rules that must always hold
1. An approved release gives nobody a new secret, by any mix of sums, relationships and equations.
   Sums give a field when all of them together, with what's known, leave it just one possible value.
   That covers everyone who sees the recipient, each with what they have themselves.
2. What a recipient was given before counts, and so does all that those whom they share with or see
   have, through any chain of viewers and groups.
3. Each extra field that's withheld is necessary: restoring it alone would expose the secret that's
   named beside it, to the recipient or to someone who sees them.
4. A secret that earlier releases exposed is reported separately, and is never called protected.
5. Each exposed secret comes with a derivation that can be followed step by step. A step's sums,
   multiplied as it says and added, give exactly its formula.
6. An approved release is remembered, and a call that's refused changes nothing.
7. `released_to` leaves nothing out, since it's the only way to carry a history between runs.
8. Every call ends, and none panics.
9. Effort only affects the cost, and a review says that it's the cheapest only when that's true.
10. Being seen gives a recipient nothing, so it never makes a secret already exposed to them.

## Other rules
- A name is compared exactly, so case and spaces matter. A field or a recipient can only be declared
  once, and so can a sum. A relationship's name is just a label, and may be reused or be a sum's.
- The order of the names in a request, and any repeats, don't affect a review. Its lists are in the
  order that the fields were declared, and the same declarations and history give the same review.
- A call with several mistakes is refused for the first, in the order of its arguments, except that
  a negative value comes before a duplicate name. A sum's parts are checked in order, each for an
  unknown field, then a repeated one, and then a zero weight.
- A relationship with no inputs, or an equation of one field, means that everyone knows its result.
  One that determines nothing is refused.
- A field that the sums fix with nothing released is known to everyone. One that nobody requested is
  an unknown like any other.
- A field that the recipient can already work out is never withheld, unless it's a secret.
- An exposed secret counts as known, so it can be a link in a chain to another.
- A new group, viewer, relationship or sum also applies to earlier releases, and can make a secret
  already exposed.
- A derivation is one way to reach a secret, and may not be the shortest. One for a secret that's
  already exposed uses nothing from the request.
- A step lists its sums and its formula's fields in the order that they were declared, though it
  prints the fields that are added before those that are subtracted. Its multipliers have no common
  factor, but its formula may have one.
- Seeing oneself, or declaring a viewer again, is allowed and changes nothing.
- Two viewers of one recipient don't pool what they have, unless they're linked some other way.
- If a request would expose a secret to its recipient, the derivation is theirs. Otherwise it's that
  of one viewer who would learn it, and others may learn it too.
