// A container, and the part of the voyage for which it's aboard.
//
// Ports are numbered from 0 in the order of the calls. Leg n runs from port n to port n + 1.
import unicode

pub const max_ports = 8
const minus_sign: Char = '\u{2212}'

pub type Tonnes = Decimal(1)

// The upper limit is far above any real container. It catches a weight that's typed in kilograms.
pub type Weight = Tonnes where 0.1 <= it <= 99.9, "must be from 0.1 to 99.9 tonnes"
pub type PortIndex = Int where 0 <= it < max_ports
pub type Code = Text where 1 <= it.char_count() <= 14, "must be 1 to 14 characters"

pub data Container {
  key code: Code,
  weight: Weight,
  from: PortIndex,
  to: PortIndex,
  is_reefer: Bool = false,
} where from < to

// Numbers that differ only in spaces, hyphens or capitals are one container, and have one identity.
pub fn identity(code: Str) -> Text {
  var kept = ""
  for char in code.chars {
    if not is_separator(char) { kept.push_char(char) }
  }

  // What's typed is put in capitals, which mustn't change its identity, as it would a dotless i's.
  unicode.name_key(unicode.upper(kept))
}

// A number that's pasted from a document may have any kind of space or hyphen, even an unseen one.
fn is_separator(char: Char) -> Bool {
  char.is_space()
    or unicode.category(char) is :dash_punctuation
    or char == minus_sign
    or unicode.is_default_ignorable(char)
}

// The numbers of each container that's in the cargo more than once.
pub fn find_repeats(cargo: [Container]) -> List<List<Text>> {
  var spellings = Map<Text, List<Text>>()
  for container in cargo {
    spellings.get_or_insert(identity(container.code), []).push(container.code)
  }

  spellings.values().filter(codes => codes.size > 1)
}

pub fn Container.is_aboard(self, leg: Int) -> Bool {
  // It's on each leg that lies between its two ports.
  claim result == (@from <= leg and leg + 1 <= @to)

  @from <= leg < @to
}

// Whether it's loaded or discharged at this port.
pub fn Container.is_worked_at(self, port: PortIndex) -> Bool {
  claim result == (@is_aboard(port - 1) != @is_aboard(port))

  @from == port or @to == port
}

// Whether it arrives at this port and sails on.
pub fn Container.passes(self, port: PortIndex) -> Bool {
  claim result == (@is_aboard(port - 1) and @is_aboard(port))

  @from < port < @to
}

// Whether it was loaded at one of the first `closed_calls` calls.
pub fn Container.is_shipped(self, closed_calls: Int) -> Bool {
  claim result == any leg in 0..closed_calls { @is_aboard(leg) } by { prove @is_aboard(@from) }

  @from < closed_calls
}

// Whether the two are ever aboard together.
pub fn Container.meets(self, other: Container) -> Bool {
  claim result == any leg in 0..max_ports { @is_aboard(leg) and other.is_aboard(leg) }

  @from < other.to and other.from < @to
}

// The others, in the order that they had.
pub spec fn all_but(containers: [Container], code: Str) -> [Container] {
  containers.filter(container => container.code != code)
}

pub proof fn all_but_one(containers: [Container], at: Int) {
  require 0 <= at < containers.size and containers.all_distinct(container => container.code)
  claim all_but(containers, containers[at].code) == containers.without(at)
}

pub fn total_weight(containers: [Container]) -> Tonnes {
  containers.sum(container => container.weight)
}
