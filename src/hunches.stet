// Answers questions about what an edge will do in the next row, from several contexts at once.
import ./chains { Chain }
import ./range_coder { Channel }
import ./votes { Vote }

// What an edge does is settled by asking these in turn. The first three are about the change from
// its expected place, and an event is a pair of edges that starts or ends.
pub type Question = is_steady | is_slight | is_rightward | is_event

// Each kind of context has its own part of one table, with a vote for each question.
const course_contexts = 0
const history_contexts = course_contexts + (1 << 11)
const history_bits = 12
const memory_contexts = history_contexts + (1 << history_bits)
const neighbor_contexts = memory_contexts + (1 << 9)
const context_count = neighbor_contexts + (1 << 8)

// The step that an edge took when its surroundings were last just like this, and how many times
// running it has taken that step. This is what learns letters that repeat.
data Memory { tag: u16, step: i8, repeats: SmallRepeats }

type SmallRepeats = u8 where it <= max_repeats

pub const max_repeats = 4

const memory_bits = 13

// These stand in a memory for the two events.
pub const birth_step = 126
pub const death_step = 127

pub type Hunches {
  votes: Box<[Vote; 4 * context_count]>,
  memories: Box<[Memory; 1 << memory_bits]>,
}

pub fn Hunches.new() -> Hunches {
  Hunches {
    votes: Box.of([Vote(); 4 * context_count]),
    memories: Box.of([Memory { tag: 0, step: 0, repeats: 0 }; 1 << memory_bits]),
  }
}

// This is 1 for an edge where ink ends.
pub type Color = Int where 0 <= it <= 1

// An edge's surroundings. `before` and `after` are the distances to the edges on each side, and
// the one before has already taken a step, which ends `beside`.
pub data Setting { color: Color, before: Int, after: Int, beside: u32, beside_step: Int }

// What's remembered of an edge's surroundings. `repeats` is 0 if nothing is, and else counts
// from 1.
pub type Recall { key: u64, pub readonly step: Int, pub readonly repeats: Repeats }

pub type Repeats = Int where 0 <= it <= max_repeats

inline fn hash(context: Int) -> u64 { u64.wrap(context) *% 0x9e37_79b9_7f4a_7c15 }

pub inline fn Hunches.recall(self, edge: Chain, setting: Setting) -> Recall {
  key = hash(
    (Int(edge.history) & 0xffff)
      | ((Int(setting.beside) & 0xff) << 16)
      | (min(setting.after & 0xffff, 31) << 24)
      | (min(setting.before & 0xffff, 31) << 29)
      | (setting.color << 34)
  )

  memory = @memories[Int(key >> (64 - memory_bits))]
  Recall {
    key,
    step: memory.step,
    repeats: if memory.tag == u16.wrap(key >> 32) { memory.repeats } else { 0 },
  }
}

pub inline fn Hunches.remember(edit self, recall: Recall, step: i8) {
  repeats = u8(if recall.step == step { min(recall.repeats + 1, max_repeats) } else { 1 })
  @memories[Int(recall.key >> (64 - memory_bits))] = Memory {
    tag: u16.wrap(recall.key >> 32),
    step,
    repeats,
  }
}

// What a memory says of the change from an edge's expected place.
pub type Outcome = nothing | leftward | steady | rightward | leap | birth | death

pub inline fn Recall.outcome(self, edge: Chain) -> Int {
  change = @step - edge.expected()
  kind = if @step >= birth_step {
    Int(Outcome.birth) + @step - birth_step
  } else {
    min((change + 1) & 0xffff, 3) + 1
  }

  if @repeats > 0 { kind } else { 0 }
}

// Where each kind of context has its votes for one edge.
pub type Hunch { places: [Int; 4] }

const rooms: [u8; 5] = [0, 2, 4, 4, 6]

pub inline fn Hunch.new(edge: Chain, setting: Setting, recall: Recall) -> Hunch {
  (history, step, phase) = (Int(edge.history), edge.expected(), edge.phase())
  room = Int(rooms[min(setting.after & 0xffff, 4)] & 6) | setting.color
  course = phase | (edge.maturity() << 3) | (edge.lag() << 6) | (room << 8)
  past = (history & 0xfff)
    | ((Int(setting.beside) & 15) << 12)
    | (min((step + 3) & 0xffff, 7) << 16)
    | (room << 19)
  recalled = ((recall.outcome(edge) & 7) << 6)
    | ((recall.repeats & 3) << 4)
    | (phase << 1)
    | Int(edge.maturity() >= 3)
  neighbor = (min((setting.beside_step -% step +% 3) & 0xffff, 7) << 5)
    | (setting.color << 4)
    | (history & 15)
  Hunch {
    places: [
      4 * (course_contexts + course),
      4 * (history_contexts + Int(hash(past) >> (64 - history_bits))),
      4 * (memory_contexts + recalled),
      4 * (neighbor_contexts + neighbor),
    ],
  }
}

// Codes the answer to a question. A reader's is ignored.
pub inline fn Hunches.ask(
  edit self,
  edit channel: any Channel,
  hunch: Hunch,
  question: Question,
  answer: Bool,
) -> Bool {
  votes.code(edit channel, edit @votes[Int(question)..], hunch.places, answer)
}
