// The fading record of who replies to whom.
import shared_state { KeyQueue, Table, Visitor }

pub type HalfLife = Duration where it >= 1s

// Each reply closes half of the gap to this. So a tie measures whether an exchange is active, and
// nobody can outweigh many other conversations by replying over and over.
const full_strength = 1024

const max_speakers = 10_000
const max_ties_per_speaker = 64

type Strength = Int where 0 <= it <= full_strength

data Tie { strength: Strength, as_of: MonotonicTime }

fn Tie.strength_at(self, now: MonotonicTime, half_life: HalfLife) -> Strength {
  require now >= @as_of

  halvings = (now - @as_of).float_seconds() / half_life.float_seconds()
  faded = F64(@strength) * (0.5).pow(halvings)
  faded.floor().to_int(0, full_strength) else panic("fading never strengthens a tie")
}

pub type Ties {
  half_life: HalfLife,
  by_speaker: Table<Text, Map<Text, Tie>> = Table(),
  speakers: KeyQueue<Text> = KeyQueue(),  // In the order of their latest replies.
}

pub fn Ties.new(half_life: HalfLife) -> Ties { Ties { half_life } }

pub fn Ties.walk_tables(edit self, edit walker: Visitor) {
  @by_speaker.visit(edit walker)
  @speakers.visit(edit walker)
}

pub fn Ties.record_reply(edit self, speaker: Str, addressee: Str, now: MonotonicTime) {
  half_life = @half_life
  edit ties = @by_speaker.get_or_insert(speaker, Map())
  strength: Int = ties.get(addressee).map(tie => tie.strength_at(now, half_life)) else 0
  ties[addressee] = Tie { strength: (strength + full_strength) / 2, as_of: now }
  if ties.size > max_ties_per_speaker {
    weakest = ties.keys().sorted_by(name => ties[name].strength_at(now, half_life))
    ties.swap_remove(weakest[0])
  }

  @speakers.remove(speaker)
  @speakers.push_back(speaker)
  if @speakers.size() > max_speakers and @speakers.pop_front() is some(quietest) {
    @by_speaker.remove(quietest)
  }
}

// One direction of a conversation, so two people who answer each other have two.
pub data Exchange { speaker: Text, addressee: Text, strength: Int }

// Returns the exchanges of these speakers that haven't faded away.
pub fn Ties.active(self, speakers: Set<Text>, now: MonotonicTime) -> List<Exchange> {
  var exchanges = List<Exchange>()
  for speaker in speakers {
    ties = @by_speaker.get(speaker) else continue
    for addressee, tie in ties {
      strength = tie.strength_at(now, @half_life)
      if strength > 0 { exchanges.push(Exchange { speaker, addressee, strength }) }
    }
  }

  exchanges
}

// Adds up both directions.
pub fn Ties.between(self, one: Str, other: Str, now: MonotonicTime) -> Int {
  @strength(one, other, now) + @strength(other, one, now)
}

pub fn Ties.strength(self, speaker: Str, addressee: Str, now: MonotonicTime) -> Int {
  ties = @by_speaker.get(speaker) else return 0
  tie = ties.get(addressee) else return 0
  tie.strength_at(now, @half_life)
}
