// Ways to read a review. The tests in tests/ use these too, since a script can't import theirs.
import leaks { Review }

// The fields are in the review's own order, which is the order that they were declared.
pub fn withheld_by(review: Review) -> List<Text> { review.withheld.map(withheld => withheld.field) }

pub fn steps_to(secret: Str, review: Review) -> List<Text> {
  derivation = review.derivation(secret) else return []
  derivation.steps.map(step => "{step}")
}
