// Which fields each recipient has been given, and who shares with whom.
import ../inference/knowledge { Knowledge }
import ../inference/rules { Rule, Rules }
import ./problem { Problem }

pub data Recipient { name: Text, received: Set<Size> }

// A field that was released, and the recipient it went to.
pub data Receipt { field: Size, recipient: Size }

pub type History {
  pub readonly recipients: List<Recipient>,
  // Each recipient is a fact here, and each group is a rule: reaching one member reaches them all.
  pub readonly sharing: Rules,
  ids: Map<Text, Size>,
}

pub fn History.new() -> History { History { recipients: [], sharing: Rules.new(), ids: Map() } }

pub fn History.add_recipient(edit self, name: Str) fails Problem {
  if @ids.has(name) { fail :duplicate_recipient(name) }
  @ids[name] = @sharing.add_fact()
  @recipients.push(Recipient { name, received: Set() })
}

pub fn History.add_group(edit self, members: [Text]) fails Problem {
  ids = members.map(name => @id_of(name))
  @sharing.add(Rule { inputs: ids, needed: 1, outputs: ids })
}

pub fn History.id_of(self, name: Str) -> Size fails Problem {
  @ids.get(name) else fail :unknown_recipient(name)
}

pub fn History.record(edit self, recipient: Size, fields: [Size]) {
  @recipients[recipient].received.extend(fields)
}

// Returns what was given to a recipient, and then to everyone that groups link them to.
pub fn History.available_to(self, recipient: Size) -> List<Receipt> {
  var reached = Knowledge.new(@sharing), receipts = List<Receipt>()
  for peer in reached.learn([recipient]) {
    for field in @recipients[peer].received { receipts.push(Receipt { field, recipient: peer }) }
  }

  receipts
}
