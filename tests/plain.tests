// A slow, plain account of the spec, which shares no code with the package.
import big { Integer }

pub data Relationship { name: Text, from: List<Text>, to: List<Text> }

pub data Sum { total: Text, parts: List<(Text, Int)> }

// Returns a field's weight when the sum is written as "weighted parts - total = 0".
pub fn Sum.weight_of(self, field: Str) -> Integer {
  Integer.from_int(
    if field == @total { -1 } else { @parts.first_where(each => each.0 == field)?.1 else 0 }
  )
}

pub data Plain {
  values: Map<Text, Int> = Map(),
  secrets: List<Text> = [],
  relationships: List<Relationship> = [],
  sums: Map<Text, Sum> = Map(),
  groups: List<List<Text>> = [],
  // Pairs of a viewer and the one they see.
  views: List<(Text, Text)> = [],
  // Pairs of a recipient and a field.
  releases: List<(Text, Text)> = [],
}

pub fn Plain.add_equation(edit self, name: Str, fields: [Text]) {
  for unknown in fields {
    from = fields.filter(field => field != unknown)
    @relationships.push(Relationship { name, from, to: [unknown] })
  }
}

pub fn Plain.record(edit self, recipient: Str, fields: [Text]) {
  for field in fields { @releases.push((recipient, field)) }
}

pub fn Plain.released_to(self, recipient: Str) -> List<Text> {
  var fields = List<Text>()
  for (receiver, field) in @releases {
    if receiver == recipient { fields.push_unique(field) }
  }

  fields
}

// Returns everyone whose fields the recipient has.
pub fn Plain.peers(self, recipient: Str) -> Set<Text> {
  var peers = Set<Text>()
  peers.add(recipient)
  for _ in 0..@groups.size + @views.size {
    for (viewer, seen) in @views {
      if peers.has(viewer) { peers.add(seen) }
    }

    for group in @groups {
      if group.any(member => peers.has(member)) { peers.extend(group) }
    }
  }

  peers
}

// Returns the secrets that a recipient could work out if they were also sent these fields.
pub fn Plain.exposed(self, recipient: Str, sent: [Text]) -> List<Text> {
  peers = @peers(recipient)
  var known = Set.of(sent)
  for (receiver, field) in @releases {
    if peers.has(receiver) { known.add(field) }
  }

  loop {
    size_before = known.size
    for relationship in @relationships {
      if relationship.from.all(field => known.has(field)) { known.extend(relationship.to) }
    }

    known.extend(@fixed_by_sums(known))
    if known.size == size_before { return @secrets.filter(secret => known.has(secret)) }
  }
}

// Returns the recipient, and everyone else who has the fields that they're sent.
pub fn Plain.audience(self, recipient: Str) -> List<Text> {
  var others = Set.of(@groups.flat_map(group => group) + @views.map(view => view.0))
  others.add(recipient)
  others.keys().filter(other => @peers(other).has(recipient))
}

// Returns the secrets that sending these fields would give to someone who didn't have them.
pub fn Plain.leaked(self, recipient: Str, sent: [Text]) -> List<Text> {
  var leaked = Set<Text>()
  for member in @audience(recipient) {
    before = @exposed(member, [])
    leaked.extend(@exposed(member, sent).filter(secret => not before.has(secret)))
  }

  @secrets.filter(secret => leaked.has(secret))
}

// An unknown field has just one possible value when no change to the other unknown ones could make
// up for a change to it. That's when the sums have a lower rank without it.
fn Plain.fixed_by_sums(self, known: Set<Text>) -> List<Text> {
  if @sums.is_empty() { return [] }

  unknown = (@secrets + @values.keys()).filter(field => not known.has(field))
  rank = @rank_in(unknown)
  unknown.filter(field => @rank_in(unknown.filter(other => other != field)) < rank)
}

// Returns how many of the sums are independent, if only these fields are counted.
fn Plain.rank_in(self, fields: [Text]) -> Int {
  var rows = @sums.map((_, sum) => fields.map(field => sum.weight_of(field))), rank = 0
  while rows.pop() is some(last) {
    column = last.find_where(number => not number.is_zero()) else continue
    rank += 1
    rows = rows.map(
      row => List.filled_by(
        row.size,
        at => row[at].mul(last[column]).sub(last[at].mul(row[column])),
      )
    )
  }

  rank
}

// Says whether a declared relationship gives a field from exactly these others.
pub fn Plain.gives(self, name: Str, from: [Text], field: Str) -> Bool {
  @relationships.any(declared => {
    declared.name == name and Set.of(declared.from) == Set.of(from) and declared.to.has(field)
  })
}

// Returns the least value that a safe release can withhold, by trying every subset.
pub fn Plain.least_cost(self, recipient: Str, request: [Text]) -> Int {
  before = @audience(recipient).map(member => (member, @exposed(member, [])))
  optional = @values.keys().filter(field => request.has(field))
  var least = optional.sum(field => @values[field])
  for mask in 0..1 << optional.size {
    var sent = List<Text>(), cost = 0
    for bit, field in optional {
      if ((mask >> bit) & 1) == 1 { sent.push(field) } else { cost += @values[field] }
    }

    if cost < least and before.all(((member, known)) => @exposed(member, sent) == known) {
      least = cost
    }
  }

  least
}
