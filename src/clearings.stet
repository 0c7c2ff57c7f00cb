// Which decisions the analyst has dealt with.
import bytes { Bytes }

// Where a decision comes in a state folder's log: how many timings of the disk there have been so
// far, each of which is an empty record, and how many decisions. A clearing may name a decision
// that a power cut then loses, so that the next run gives its number to another. That one is still
// later, since every run starts with a timing, and the timings are compared first.
pub data Place { timing: Int = 0, decision: Int = 0 }

pub Place is Ordered

pub Place is Bytes { timing as "run" }  // That's its name in the files that have been saved.

pub fn Place.next_timing(self) -> Place { Place { ..self, timing: @timing + 1 } }

pub fn Place.next_decision(self) -> Place { Place { ..self, decision: @decision + 1 } }

// The card's decisions have been dealt with, up to and including this one.
pub data Clearing { card: Text, through: Place }

pub type Clearings { pub readonly by_card: Map<Text, Place> = Map() }

pub Clearings is Bytes { is_saved = true }

pub fn Clearings.new() -> Clearings { Clearings {} }

pub fn Clearings.covers(self, card: Str, place: Place) -> Bool {
  @by_card.get(card) is some(through) and place <= through
}

// Returns those that go further than the known ones.
pub fn Clearings.beyond(self, known: Clearings) -> List<Clearing> {
  @by_card.filter_map((card, through) => {
    if known.covers(card, through) { none } else { Clearing { card, through } }
  })
}

pub fn Clearings.add(edit self, clearing: Clearing) {
  if not @covers(clearing.card, clearing.through) { @by_card[clearing.card] = clearing.through }
}
