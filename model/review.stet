// A field that isn't secret, but is held back.
pub data Withheld {
  field: Text,
  value: Int,
  // A protected secret that would be exposed if just this field were added to the safe ones.
  would_expose: Text,
}

// What a request would give away, and what can be sent in its place. Every list is in the order
// that the fields were declared.
pub data Review {
  // The secrets that the recipient can work out without this request. Withholding can't help.
  already_exposed: List<Text>,
  // All the other secrets. They stay hidden if only `safe` is sent.
  protected: List<Text>,
  // The protected secrets that the request would expose if it were sent whole.
  exposed: List<Text>,
  // Each requested field is in just one of these three.
  safe: List<Text>,
  requested_secrets: List<Text>,
  withheld: List<Withheld>,
}

// Returns the total value of the withheld fields.
pub fn Review.cost(self) -> i128 { @withheld.sum(withheld => i128(withheld.value)) }
