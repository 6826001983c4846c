// Answers questions about what an edge will do in the next row, from several contexts at once.
import ./chains { Chain }
import ./range_coder { Channel }
import ./votes { Vote }

// What an edge does is settled by asking these in turn. The first three are about the change from
// its expected place, and an event is a pair of edges that starts or ends.
pub type Question = is_steady | is_slight | is_rightward | is_event

// Each kind of context has its own part of one table, with a vote for each question.
const course_contexts = 0
const history_contexts = course_contexts + (1 << 11)
const history_bits = 12
const memory_contexts = history_contexts + (1 << history_bits)
const neighbor_contexts = memory_contexts + (1 << 9)
const context_count = neighbor_contexts + (1 << 8)

// The step that an edge took when its surroundings were last just like this, and how many times
// running it took that step before. This is what learns letters that repeat.
data Memory { tag: u16, step: i8, repeats: u8 }

const memory_bits = 13

// These stand in a memory for the two events.
pub const birth_step = 126
pub const death_step = 127

pub type Hunches {
  votes: Box<[Vote; 4 * context_count]>,
  memories: Box<[Memory; 1 << memory_bits]>,
}

pub fn Hunches.new() -> Hunches {
  Hunches {
    votes: Box.of([Vote(); 4 * context_count]),
    memories: Box.of([Memory { tag: 0, step: 0, repeats: 0 }; 1 << memory_bits]),
  }
}

// An edge's surroundings. `color` is 1 if ink ends there. `before` and `after` are the distances
// to the edges on each side, and the one before has already taken a step, which ends `beside`.
pub data Setting { color: Int, before: Int, after: Int, beside: u32, beside_step: Int }

// What's remembered of an edge's surroundings: nothing, a change of -1, 0 or 1, or something else.
pub type Recall = nothing | leftward | steady | rightward | leap | birth | death

pub type Hunch {
  places: [Int; 4],
  key: u64,
  memory: Memory,
  pub readonly recall: Recall,
  pub readonly recalled_change: Int,
}

pub inline fn Hunch.repeats(self) -> Int { Int(@memory.repeats & 3) }

inline fn hash(context: Int) -> u64 { u64.wrap(context) *% 0x9e37_79b9_7f4a_7c15 }

pub inline fn Hunches.about(self, edge: Chain, setting: Setting) -> Hunch {
  (history, beside, color) = (Int(edge.history), Int(setting.beside), setting.color & 1)
  step = edge.expected()
  key = hash(
    (history & 0xffff)
      | ((beside & 0xff) << 16)
      | (setting.after.clamp(0, 31) << 24)
      | (setting.before.clamp(0, 31) << 29)
      | (color << 34)
  )

  memory = @memories[Int(key >> (64 - memory_bits))]
  change = memory.step - step
  kind = if memory.step >= birth_step {
    Int(Recall.birth) + memory.step - birth_step
  } else {
    min((change + 1) & 0xffff, 3) + 1
  }

  recall = if memory.tag == u16.wrap(key >> 32) { kind } else { 0 }
  room = min(u64(setting.after.clamp(0, 4)).bit_width(), 3) * 2 + color
  course = edge.phase() | (edge.maturity() << 3) | (edge.lag() << 6) | (room << 8)
  past = (history & 0xfff) | ((beside & 15) << 12) | ((step.clamp(-3, 3) + 3) << 16) | (room << 19)
  recalled =
    (recall << 6) | (Int(memory.repeats & 3) << 4) | (edge.phase() << 1) | Int(edge.maturity() >= 3)
  neighbor = (((setting.beside_step - step).clamp(-3, 3) + 3) << 5) | (color << 4) | (history & 15)
  Hunch {
    places: [
      4 * (course_contexts + course),
      4 * (history_contexts + Int(hash(past) >> (64 - history_bits))),
      4 * (memory_contexts + recalled),
      4 * (neighbor_contexts + neighbor),
    ],
    key,
    memory,
    recall: Recall.all[recall],
    recalled_change: change,
  }
}

// Codes the answer to a question. A reader's is ignored.
pub inline fn Hunches.ask(
  edit self,
  edit channel: any Channel,
  hunch: Hunch,
  question: Question,
  answer: Bool,
) -> Bool {
  votes.code(edit channel, edit @votes[Int(question)..], hunch.places, answer)
}

pub inline fn Hunches.remember(edit self, hunch: Hunch, step: i8) {
  tag = u16.wrap(hunch.key >> 32)
  is_repeat = (hunch.memory.tag == tag) & (hunch.memory.step == step)
  repeats = u8(min(hunch.repeats() + 1, 3) * Int(is_repeat))
  @memories[Int(hunch.key >> (64 - memory_bits))] = Memory { tag, step, repeats }
}
