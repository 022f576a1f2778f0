// The answer to a request.
part of leaks

// A field that isn't secret, but is held back.
pub data Withheld {
  field: Text,
  value: Int,
  // A protected secret that would be exposed if just this field were added to the safe ones,
  // whether to the recipient or to someone who sees them.
  would_expose: Text,
}

// What a request would give away, and what can be sent in its place. Every list is in the order
// that the fields were declared.
pub type Review {
  // The secrets that the recipient can work out without this request. Withholding can't help.
  pub readonly already_exposed: List<Text>,
  // All the other secrets. They stay hidden if only `safe` is sent.
  pub readonly protected: List<Text>,
  // The protected secrets that the request would expose if it were sent whole, to the recipient or
  // to someone who sees them.
  pub readonly exposed: List<Text>,
  // Each requested field is in just one of these three.
  pub readonly safe: List<Text>,
  pub readonly requested_secrets: List<Text>,
  pub readonly withheld: List<Withheld>,
  // True if no safe choice costs less. It's false if the search ran out of effort, and then there
  // may be one.
  pub readonly is_cheapest: Bool,
  explanations: Explanations,
}

Review is Equal

// Returns the total value of the withheld fields.
pub fn Review.cost(self) -> i128 { @withheld.sum(withheld => i128(withheld.value)) }

// Shows how a secret in `exposed` or `already_exposed` can be worked out. One that's already
// exposed is derived from earlier releases alone. Returns none for any other name.
pub fn Review.derivation(self, secret: Str) -> Derivation? { @explanations.derivation(secret) }

// If the recipient couldn't work out an exposed secret, returns someone who sees them and could.
// The secret's derivation is that viewer's. Returns none for any other name.
pub fn Review.viewer_who_learns(self, secret: Str) -> Text? { @explanations.learner_of(secret) }
