// A slow, plain account of the spec, which shares no code with the package.

pub data Relationship { name: Text, from: List<Text>, to: List<Text> }

pub data Plain {
  values: Map<Text, Int> = Map(),
  secrets: List<Text> = [],
  relationships: List<Relationship> = [],
  groups: List<List<Text>> = [],
  // Pairs of a recipient and a field.
  releases: List<(Text, Text)> = [],
}

pub fn Plain.add_equation(edit self, name: Str, fields: [Text]) {
  for unknown in fields {
    from = fields.filter(field => field != unknown)
    @relationships.push(Relationship { name, from, to: [unknown] })
  }
}

pub fn Plain.record(edit self, recipient: Str, fields: [Text]) {
  for field in fields { @releases.push((recipient, field)) }
}

pub fn Plain.released_to(self, recipient: Str) -> List<Text> {
  var fields = List<Text>()
  for (receiver, field) in @releases {
    if receiver == recipient { fields.push_unique(field) }
  }

  fields
}

pub fn Plain.peers(self, recipient: Str) -> Set<Text> {
  var peers = Set<Text>()
  peers.add(recipient)
  for _ in @groups {
    for group in @groups {
      if group.any(member => peers.has(member)) { peers.extend(group) }
    }
  }

  peers
}

// Returns the secrets that a recipient could work out if they were also sent these fields.
pub fn Plain.exposed(self, recipient: Str, sent: [Text]) -> List<Text> {
  peers = @peers(recipient)
  var known = Set.of(sent)
  for (receiver, field) in @releases {
    if peers.has(receiver) { known.add(field) }
  }

  loop {
    size_before = known.size
    for relationship in @relationships {
      if relationship.from.all(field => known.has(field)) { known.extend(relationship.to) }
    }

    if known.size == size_before { return @secrets.filter(secret => known.has(secret)) }
  }
}

// Says whether a declared relationship gives a field from exactly these others.
pub fn Plain.gives(self, name: Str, from: [Text], field: Str) -> Bool {
  @relationships.any(declared => {
    declared.name == name and Set.of(declared.from) == Set.of(from) and declared.to.has(field)
  })
}

// Returns the least value that a safe release can withhold, by trying every subset.
pub fn Plain.least_cost(self, recipient: Str, request: [Text]) -> Int {
  before = @exposed(recipient, [])
  optional = @values.keys().filter(field => request.has(field))
  var least = optional.sum(field => @values[field])
  for mask in 0..1 << optional.size {
    var sent = List<Text>(), cost = 0
    for bit, field in optional {
      if ((mask >> bit) & 1) == 1 { sent.push(field) } else { cost += @values[field] }
    }

    if cost < least and @exposed(recipient, sent) == before { least = cost }
  }

  least
}
