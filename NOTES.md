# Notes

## Open questions
None.

## Rules that must always hold
1. An approved release gives nobody a new secret, by any mix of sums, relationships and equations.
   Sums give a field when all of them together, with what's known, leave it just one possible value.
2. Each recipient has what they were given before, and all that those whom they share with or see
   have, through any chain of viewers and groups. They have nothing else, so being seen gives them
   nothing, and two viewers of one recipient don't pool what they have.
3. Each extra field that's withheld is necessary: restoring it alone would expose the secret that's
   named beside it, to the recipient or to someone who sees them.
4. A secret that earlier releases exposed is reported separately, and is never called protected.
5. Each exposed secret comes with a derivation that can be followed step by step. A step's sums,
   multiplied as it says and added, give exactly its formula.
6. An approved release is remembered, and `released_to` leaves nothing out, since it's the only way
   to carry a history between runs.
7. Every call ends, none panics, and one that's refused changes nothing.
8. Effort only affects the cost, and a review says that it's the cheapest only when that's true.

## Other rules
- A name is compared exactly, so case and spaces matter. A relationship's name is just a label, and
  may be reused or be a sum's.
- The order of the names in a request, and any repeats, don't affect a review. Its lists are in the
  order that the fields were declared, and the same declarations and history give the same review.
- A call with several mistakes is refused for the first, in the order of its arguments, except that
  a negative value comes before a duplicate name. A sum's parts are checked in order, each for an
  unknown field, then a repeated one, and then a zero weight.
- Everyone knows the results of a relationship with no inputs, the field of an equation that has
  just one, and any field that the sums fix with nothing released.
- A field that the recipient can already work out is never withheld, unless it's a secret.
- An exposed secret counts as known, so it can be a link in a chain to another.
- A new group, relationship or sum also applies to earlier releases.
- A derivation is one way to reach a secret, and may not be the shortest. Where it's a viewer's,
  other viewers may learn the secret too.
- A step lists its sums and its formula's fields in the order that they were declared, though it
  prints the fields that are added before those that are subtracted. The numbers in its formula may
  have a common factor.
