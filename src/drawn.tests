// Random designs and schedules. They use few names, so that most cues find a row.
import random { Rng }
import ./mischief { Schedule, Trick }
import ./tables { Written }
import ./terms { Goal, Terms }

// A row as words, with "*" for any state and "" for no next state.
pub data Words { state: Text, cue: Text, actions: List<Text>, next: Text }

pub data Drawn { terms: Terms, sender: List<Words>, receiver: List<Words>, schedule: Schedule }

pub fn Drawn.written(self) -> Written {
  Written { sender: @sender.map(row => line(row)), receiver: @receiver.map(row => line(row)) }
}

fn line(row: Words) -> Text {
  "{row.state} | {row.cue} | {row.actions.join(", ")} | {row.next}"
}

pub fn draw(seed: Int) -> Drawn {
  var rng = random.new(seed)
  goal = Goal.all[rng.below(3)]
  terms = Terms { goal, parcels: 2, deadline: 20, budget: 5, max_delay: 4, timers: 2 }

  // The first rows name the timers, so that `t` rings before `u`.
  first = Words { state: "unused", cue: "start", actions: ["stop t", "stop u"], next: "" }
  sends = ["send a with 1", "send a with 1", "send b with 2", "send b with 2", "send b"]
  sender = [first] + draw_rows(edit rng, sends, [])
  receiver = [first] + draw_rows(edit rng, ["send a", "send b"], ["deliver", "deliver"])
  schedule = List.filled_by(rng.below(6), _ => draw_trick(edit rng))
  Drawn { terms, sender, receiver, schedule }
}

fn draw_rows(edit rng: Rng, sends: [Str], only_on_a_note: [Str]) -> List<Words> {
  var rows = List<Words>()
  for state in ["idle", "busy", "*"] {
    for cue in ["start", "get a", "get b", "ring t", "ring u"] {
      if rng.chance(0.4) { continue }
      var choices = sends + ["set t 1", "set t 3", "set u 2", "stop t"]
      if cue.starts_with("get") { choices.extend(only_on_a_note) }
      actions = List.filled_by(rng.below(4), _ => pick(edit rng, choices))
      rows.push(Words { state, cue, actions, next: pick(edit rng, ["", "idle", "busy"]) })
    }
  }

  rows
}

fn draw_trick(edit rng: Rng) -> Trick {
  note = "{pick(edit rng, ["sender", "receiver"])} {1 + rng.below(4)}"
  ticks = 1 + rng.below(4)
  phrases = ["lose {note}", "delay {note} by {ticks}", "repeat {note} after {ticks}"]
  Trick.read(phrases[rng.below(3)]) else panic("a drawn trick is well formed")
}

fn pick(edit rng: Rng, words: [Str]) -> Text { words[rng.below(words.size)] }
